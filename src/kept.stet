// Finds the places where a file has one side of an edit, apart from some of its outer lines.
import ./line_index { Index }
import ./lines { Line }
import ./matching { has_kept }
import ./trim { Trim }
import ./window { Window }

// `start` is where the edit's first line would be, which may be above the file, and `end` is just
// below its last kept line.
pub data Near { start: Int, end: Int, ignored: Trim }

pub fn Near.first_kept(self) -> Int { @start + @ignored.top }

// Whether the place is listed, with no line ignored but these.
pub spec fn lists(matches: [Near], start: Int, ignored: Trim) -> Bool {
  any near in matches { near.start == start and near.ignored.is_within(ignored) }
}

// Whether every place in the window is listed, if it needs no line ignored but these.
pub spec fn lists_all(
  matches: [Near],
  file: [Line],
  side: [Line],
  window: Window,
  widest: Trim,
) -> Bool {
  every start in window.low..=window.high {
    every ignored: Trim {
      if ignored.is_within(widest) and has_kept(file, start, side, ignored) {
        lists(matches, start, ignored)
      }
    }
  }
}

// Returns those places, each with the fewest lines ignored that it needs.
pub fn find_kept(index: Index, side: [Line], window: Window, widest: Trim) -> List<Near> {
  proved require widest.top + widest.bottom < side.size
  claim every near in result {
    window.has(near.start)
      and near.ignored.is_within(widest)
      and has_kept(index.file, near.start, side, near.ignored)
  }

  claim lists_all(result, index.file, side, window, widest)

  places = index.find_in(widest.kept(side), window.moved_down(widest.top))
  prove every at in 0..index.file.size {
    if window.has(at - widest.top) and has_kept(index.file, at - widest.top, side, widest) {
      places.has(at)
    }
  }

  places.map(at => keep_most(index.file, side, at - widest.top, widest))
}

// Takes back the ignored lines that match after all, from the inside out.
fn keep_most(file: [Line], side: [Line], start: Int, widest: Trim) -> Near {
  proved require widest.top + widest.bottom < side.size
  claim result.start == start and result.ignored.is_within(widest)
  claim if has_kept(file, start, side, widest) { has_kept(file, start, side, result.ignored) }
  claim every ignored: Trim {
    if ignored.is_within(widest) and has_kept(file, start, side, ignored) {
      result.ignored.is_within(ignored)
    }
  }

  var top = widest.top, size = side.size - widest.bottom
  while top > 0 and has_line(file, start + top - 1, side[top - 1]) { top -= 1 }
  while size < side.size and has_line(file, start + size, side[size]) { size += 1 }
  Near { start, end: start + size, ignored: Trim { top, bottom: side.size - size } }
}

fn has_line(file: [Line], at: Int, wanted: Line) -> Bool {
  file.get(at) is some(line) and lines.is_alike(line, wanted)
}
