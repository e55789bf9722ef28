import ./cast { Character }

test "no caption is longer than the one that the page keeps room for" (news: News) {
  expect caption(news).size <= longest.size
}

test "nor is any guest's sneeze, whatever shape it bursts" {
  for who in Character.all {
    expect Shape.all.all(shape => caption(:sneezed(who, shape)).size <= longest.size)
  }
}
