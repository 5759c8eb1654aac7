{
  "years": 3,
  "lines": [
    {"product": "crm", "seats": [80, 150, 260]},
    {"product": "analytics", "seats": [20, 40, 60]},
    {"product": "onboarding", "seats": [1, 0, 0]},
    {"product": "support"}
  ],
  "concessions": [
    {"name": "competitive", "off": {"percent": 8}},
    {"name": "signing credit", "off": {"amount": 5000}, "products": ["crm"], "years": [1]}
  ],
  "reseller": "northwind"
}
