{
  "resources": [
    {"id": "shop", "kind": "server", "owner": "bob", "monthly_cost": 400},
    {"id": "archive", "kind": "disk", "owner": "bob", "monthly_cost": 60},
    {"id": "trial", "kind": "server", "owner": "ann", "monthly_cost": 180},
    {"id": "trial-disk", "kind": "disk", "owner": "ann", "monthly_cost": 25.5},
    {"id": "lab", "kind": "server", "owner": "bob", "monthly_cost": 90}
  ],
  "attachments": [
    {"resource": "shop", "needs": "archive"},
    {"resource": "trial", "needs": "archive"},
    {"resource": "trial", "needs": "trial-disk"}
  ],
  "usage": {
    "shop": [{"date": "2026-03-02", "metrics": {"cpu_percent": 61, "network_mb": 900}}],
    "archive": [{"date": "2026-03-02", "metrics": {"operations": 0}}],
    "trial": [{"date": "2026-03-02", "metrics": {"cpu_percent": 0.4, "network_mb": 0}}],
    "trial-disk": [{"date": "2026-03-02", "metrics": {"operations": 0}}],
    "lab": [{"date": "2026-03-02", "metrics": {"cpu_percent": 0.4, "network_mb": 0}}]
  },
  "staff_changes": [
    {"type": "left", "person": "ann"}
  ],
  "replies": [
    {"type": "snooze", "resource": "lab", "from": "bob"}
  ]
}
