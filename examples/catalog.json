{
  "products": [
    {"name": "crm", "pricing": {"per_seat": {
      "price": 1200, "floor": 800, "yearly_increase": 5,
      "breaks": [{"from": 100, "price": 1100}, {"from": 250, "price": 1000}]}}},
    {"name": "analytics", "pricing": {"per_seat": {
      "price": 400, "floor": 360, "yearly_increase": 3}}},
    {"name": "onboarding", "discountable": false, "pricing": {"per_seat": {"price": 15000}}},
    {"name": "support", "discountable": false, "pricing": {"share": {
      "percent": 18, "of": ["crm", "analytics"], "base": "net", "minimum": 5000}}}
  ],
  "approvals": [
    {"name": "rep", "up_to": 10},
    {"name": "director", "up_to": 20},
    {"name": "cfo", "up_to": 35}
  ],
  "resellers": [{"name": "northwind", "margin": 15, "product_margins": {"support": 5}}]
}
