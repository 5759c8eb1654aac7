// Why comparing sorted lists finds just the repeats.
part of concessions

spec fn Terms.are_of(self, one: Concession) -> Bool {
  @name == one.name
    and @off == one.off
    and @products.strictly_sorted((a, b) => a < b)
    and @years.strictly_sorted((a, b) => a < b)
    and rules.have_the_same_members(@products, one.products else [])
    and rules.have_the_same_members(@years, one.years else [])
}

proof fn only_repeats_share_terms(a: Concession, of_a: Terms, b: Concession, of_b: Terms) {
  require of_a.are_of(a), of_b.are_of(b)

  claim (of_a == of_b) == rules.is_a_repeat(a, b)

  if rules.is_a_repeat(a, b) {
    same_members_sorted(of_a.products, of_b.products, (x, y) => x < y)
    same_members_sorted(of_a.years, of_b.years, (x, y) => x < y)
  }
}
