{
  "years": 3,
  "lines": [
    {"product": "crm", "seats": [20, 20, 20]},
    {"product": "support"}
  ],
  "concessions": [
    {"name": "price protection", "off": {"increase_cap": 3}},
    {"name": "deal registration", "off": {"extra_margin": 3}, "products": ["crm"], "years": [1]}
  ],
  "reseller": "northwind"
}
