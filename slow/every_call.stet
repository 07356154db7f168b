// Makes each of the package's calls, for release.sh to release in a project of its own.
import birch { Clusterer }

fn length(word: Str) -> List<F64> { [F64(word.size)] }

fn main() {
  var words = Clusterer<Str>.new(length, dimensions: 1, max_clusters: 8, stray_share: 0.25)
  for word in "a to be the quick unquestionably".words() { words.add(word) }
  words.set_max_clusters(4) catch e { panic("the budget was refused: {e}") }

  nearest = words.nearest("of") else panic("there are clusters")
  Console.print("{words.clusters()[nearest.index].count} in the nearest of {words.cluster_count()}")

  lengths = words.grouping(2)
  label = lengths.label("of") else panic("there are groups")
  Console.print("{lengths.groups[label.index].count} in its group")
}
