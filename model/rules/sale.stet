// The rules for a report's list of sales. None of this runs.

part of sale

// The rule for the sales' names: each comes once, in the order of their first offers.
spec fn names_in(promotion: [Offer]) -> List<Text> {
  claim every name in result {
    not name.is_empty() and promotion.any(offer => offer.sale == name)
  }

  claim every offer in promotion { offer.sale.is_empty() or result.has(offer.sale) }

  offer = promotion.last() else return []
  earlier = names_in(promotion[..promotion.size - 1])
  if offer.sale.is_empty() or earlier.has(offer.sale) { earlier } else { earlier + [offer.sale] }
}

pub spec fn are_sales_of(study: Study, sales: [SaleReport]) -> Bool {
  sales.size == names_in(study.promotion).size and every at, sale in sales {
    sale.name == names_in(study.promotion)[at] and of_sale(study, sale.name).gives_sale(sale)
  }
}
