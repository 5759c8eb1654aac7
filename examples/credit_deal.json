{
  "years": 3,
  "lines": [
    {"product": "crm", "seats": [20, 50, 80]},
    {"product": "analytics", "seats": [10, 10, 10]},
    {"product": "support"}
  ],
  "concessions": [
    {"name": "signing credit", "off": {"amount": 20000}}
  ]
}
