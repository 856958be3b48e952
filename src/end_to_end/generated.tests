// Generated runs of changes and drains.
import server/scenarios
import ../main { change, lines_of, output_of, with_index }

// The steps of a generated run. The counts are on each side of the limits between forms.
pub type Color = red | green | blue
pub type Start = Int where 0 <= it <= 40

pub table Run | count: Int | gap: Int {
  one         | 1          | 1
  few         | 17         | 2
  dozens      | 33         | 3
  sparse      | 700        | 1 << 50
  long        | 2100       | 1
  longest     | 9000       | 1
}

pub type Step = add(Color, Start, Run) | remove(Color, Start, Run) | drain
pub type Steps = List<Step> where it.size <= 12

fn numbers_of(start: Int, run: Run) -> List<Int> {
  List.filled_by(run.count, i => start + i * run.gap)
}

pub fn Step.run(self) {
  match self {
    :add(color, start, run) => change("add {color.name} -", lines_of(numbers_of(start, run)))
    :remove(color, start, run) => change("remove {color.name} -", lines_of(numbers_of(start, run)))
    :drain => change("drain")
  }
}

test "searches agree with plain sets after every step" (steps: Steps) with scenarios {
  set_time_limit(120s)
  with_index(() => {
    var model = Map.of(Color.all, color => (color.name, Set<Int>()))
    for step in steps {
      step.run()
      match step {
        :add(color, start, run) => model[color.name].extend(numbers_of(start, run))
        :remove(color, start, run) => {
          model[color.name] = model[color.name].difference(Set.of(numbers_of(start, run)))
        }
        :drain => {}
      }

      for search in ["red", "green", "blue", "red green", "blue green red"] {
        names = search.words().list()
        expected = model[names[0]].filter(number => names.all(name => model[name].has(number)))
        expect output_of("find {search}") == lines_of(expected.keys().sorted())
      }
    }

    expect output_of("check").starts_with("ok")
  })
}
