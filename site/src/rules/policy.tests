fn bar_on(grade: Str, lowest_for_credit: Letter?, lowest_for_grant: Letter?) -> Bar? {
  past = PastCourse { code: "P 1", title: "", earned: 3, grade }
  Policy { lowest_for_credit, lowest_for_grant }.hold_on(past)?.bar
}

test bar_on {
  "B", :c, :b            => none
  "B−", :c, :b           => :grant
  "C", :c, :b            => :grant
  "C−", :c, :b           => :credit
  "P", :a_plus, none     => none
  "P", :a_plus, :d_minus => :grant
  "F", :d_minus, none    => :credit
  "", :d_minus, :d_minus => :credit
  "F", none, none        => none
  "F", none, :d_minus    => :grant
  "C", :b, :d            => :credit
}
