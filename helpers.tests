// What several files of tests share.

pub fn failure_text<T, E: Shown>(call: fn() -> T fails E) -> Text {
  _ = call() catch failure { return "{failure}" }
  panic("it didn't fail")
}
