test "each sign in the tables is read, and can mean its code" {
  own = each(OwnSign.all)
  expect Currency.read(own.typed) == :own_sign(own) and Currency.read_on_price(own.typed) is none
  expect currencies_in("from {own.typed}90") == [Currency.declared(own.code)]

  shared = each(SharedSign.all)
  expect Currency.read_on_price(shared.typed) == :shared_sign(shared)
  expect Currency.shared_sign(shared).can_mean(Currency.declared(own.code))
    == shared.codes.words().has(own.code)
}
