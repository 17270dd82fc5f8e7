// Compares large heaps with the model in a built program, since a Stet test only has one core.
// test/cores.sh runs it.
import ./scene { Pattern, compare_with_model }

fn main() {
  for pattern in Pattern.all {
    for keep_one_in in [2, 20, 200] {
      for seed in 4..7 { compare_with_model(pattern, keep_one_in, seed) }
    }
  }
}
