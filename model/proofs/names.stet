// Shows when two studies list the same sales. None of it runs.

part of sale

pub proof fn unnamed_offer_adds_no_name(before: [Offer], unnamed: Offer, after: [Offer]) {
  require unnamed.sale.is_empty()
  claim names_in(before + [unnamed] + after) == names_in(before + after)

  if not after.is_empty() {
    unnamed_offer_adds_no_name(before, unnamed, after[..after.size - 1])
  }
}

pub proof fn same_sales(one: Study, other: Study, first: [SaleReport], second: [SaleReport]) {
  require are_sales_of(one, first), are_sales_of(other, second)
  require names_in(one.promotion) == names_in(other.promotion)
  require every offer in one.promotion {
    are_alike(of_sale(one, offer.sale), of_sale(other, offer.sale))
  }

  claim first == second

  prove every at, sale in first { sale == second[at] } by {
    likeness.same_figures(of_sale(one, sale.name), of_sale(other, sale.name))
    prove sale.money == second[at].money
  }
}
