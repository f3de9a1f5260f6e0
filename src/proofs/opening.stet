// Why the verdict says what the list of dishes says.
part of opening

proof fn verdict_fits_the_list(is_available: List<Bool>, dishes: [Listing]) {
  require dishes.size == is_available.size > 0
  require every index, dish in dishes { (dish.status == :available) == is_available[index] }
  claim is_verdict_on(verdict_on(is_available), dishes)
}
