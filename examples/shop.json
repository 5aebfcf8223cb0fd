{
  "capacity": {"cpu": 60, "memory": 120, "storage": 900},
  "services": [
    {
      "name": "checkout", "priority": 1,
      "full": {"uses": {"cpu": 16, "memory": 24}, "needs": [
        {"service": "database", "load": {"cpu": 6, "memory": 8}},
        {"service": "suggestions", "load": {"cpu": 2}}
      ]},
      "reduced": {"uses": {"cpu": 8, "memory": 12}, "needs": [
        {"service": "database", "load": {"cpu": 4, "memory": 4}}
      ]}
    },
    {
      "name": "search", "priority": 2,
      "full": {"uses": {"cpu": 10, "memory": 32, "storage": 200}, "needs": [
        {"service": "database", "load": {"cpu": 4}}
      ]},
      "reduced": {"uses": {"cpu": 6, "memory": 16, "storage": 100}, "needs": [
        {"service": "database", "load": {"cpu": 2}}
      ]}
    },
    {
      "name": "status-page", "priority": 3, "current": "stopped",
      "full": {"uses": {"cpu": 1, "memory": 1}}
    },
    {
      "name": "suggestions", "priority": 6,
      "full": {"uses": {"cpu": 24, "memory": 48}, "needs": [
        {"service": "database", "load": {"cpu": 4}}
      ]}
    },
    {
      "name": "reports", "priority": 7,
      "full": {"uses": {"cpu": 20, "memory": 40, "storage": 400}, "needs": [
        {"service": "database", "mode": "full", "load": {"cpu": 8}}
      ]}
    },
    {
      "name": "database", "priority": 9,
      "full": {"uses": {"cpu": 32, "memory": 96, "storage": 1000}},
      "reduced": {"uses": {"cpu": 16, "memory": 48, "storage": 500}}
    }
  ]
}
