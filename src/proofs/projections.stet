// Steps for the proofs in projections.stet.
part of projections

proof fn one_more_figure(total: Money?, parts: [Money?], next: Money?) {
  require is_sum(total, parts)
  claim is_sum(add_figures(total, next), parts + [next])

  sum_is_within_sizes(parts)
}

proof fn sum_is_within_sizes(parts: [Money?]) {
  claim parts.sum(part => part?.units else 0).abs() <= parts.sum(part => (part?.units else 0).abs())
}
