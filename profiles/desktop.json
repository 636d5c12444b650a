{
  "allowance": { "bytes": "2G", "entries": 12000 },
  "files": 10000,
  "folders": 900,
  "sizes": [
    { "up_to": "0", "weight": 15 },
    { "up_to": "1K", "weight": 250 },
    { "up_to": "4K", "weight": 230 },
    { "up_to": "16K", "weight": 210 },
    { "up_to": "64K", "weight": 150 },
    { "up_to": "256K", "weight": 90 },
    { "up_to": "1M", "weight": 40 },
    { "up_to": "4M", "weight": 12 },
    { "up_to": "32M", "weight": 3 }
  ],
  "lifetimes": [
    { "up_to": "1d", "weight": 0 },
    { "up_to": "7d", "weight": 2 },
    { "up_to": "90d", "weight": 13 },
    { "up_to": "1y", "weight": 30 },
    { "up_to": "10y", "weight": 55 }
  ],
  "depths": [1, 4, 12, 22, 25, 18, 10, 5, 3],
  "holes": { "files": 100, "piece": "64K", "percent": 60 },
  "links": { "hard": 200, "symbolic": 200 },
  "activity": { "create": 45, "copy": 10, "grow": 30, "move": 15 }
}
