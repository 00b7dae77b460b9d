import ./helpers { names, pass_on }
import ./pattern { Pattern }

test "clusters are ranked by broken stays and then by size, and lone suspects come last" {
  log = Logbook {
    pattern: Pattern { rows: 3, columns: 9 },
    passes: [pass_on("A", "dsddsddds"), pass_on("C", "bssdbssss")],
  }

  clusters = find_clusters(log)
  expect clusters.map(it => "{it.number}: {names(it.stays)}, {it.broken}")
    == ["1: C4 C5, 1", "2: A6 A7 A8, 0", "3: A3 A4, 0"]

  listed = list_suspects(log, clusters)
  expect names(listed.map(it => it.stay)) == "C5 C4 A6 A7 A8 A3 A4 C1 A1"
  expect listed.map(it => it.cluster else 0) == [1, 1, 2, 2, 2, 3, 3, 0, 0]
}

test "suspects from different tests make one cluster" {
  log = Logbook {
    pattern: Pattern { rows: 1, columns: 4 },
    passes: [pass_on("A", "dsss"), pass_on("A", "ssds", from: :high)],
  }

  expect find_clusters(log).map(it => names(it.stays)) == ["A1 A2"]
}
