{
  "kinds": {
    "server": {"idle_days": 1, "thresholds": {"cpu_percent": 2, "network_mb": 5}},
    "disk": {"idle_days": 1, "thresholds": {"operations": 0}}
  },
  "warning_days": 1,
  "final_notice_days": 1,
  "snooze_days": 7,
  "max_snoozes": 2,
  "fallback_owner": "fay"
}
