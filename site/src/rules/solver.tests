import ../shifts/samples { endless, sprawl }

fn think_it_out(edit search: Search) -> Progress {
  loop {
    progress = search.think()
    if progress != :thinking { return progress }
  }
}

test "a long search still finds the best way" {
  set_time_limit(120s)
  var search = Search(sprawl.start())
  expect think_it_out(edit search) is :answered(:solved(way)) and way.size == 10
}

test "a search gives up after 20,000 positions, though there's a way" {
  set_time_limit(120s)
  var search = Search(endless.start())
  expect think_it_out(edit search) == :gave_up
  expect search.seen.size - search.leads.size == 20_000
  expect solve(endless.start()) is :solved(way) and way.size == endless.par
}
