test "the happy households are counted" (courtyard: Courtyard) {
  names = [courtyard.shen.name, courtyard.duoduo.name, courtyard.gaos.name, courtyard.xiaoman.name]
  expect courtyard.happy_count() == names.count(name => name == "happy")
}
