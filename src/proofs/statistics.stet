// Why the middle of the sorted errors is their median.
part of statistics

proof fn rank_in_order(ranked: [CellError], at: Size) {
  require at < ranked.size
  require every i in 0..ranked.size {
    every j in i..ranked.size { ranked[i].error <= ranked[j].error }
  }

  claim ranked.count(entry => entry.error < ranked[at].error) <= at
  claim ranked.count(entry => entry.error <= ranked[at].error) > at
}
