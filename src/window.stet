// The places that a search is limited to. They may reach beyond the file's edges.

pub data Window { low: Int, high: Int }

pub fn Window.around(center: Int, radius: Int) -> Window {
  Window { low: center - radius, high: center + radius }
}

pub spec fn Window.has(self, at: Int) -> Bool { @low <= at <= @high }

pub fn Window.extended_up(self, distance: Int) -> Window { Window { ..self, low: @low - distance } }

pub fn Window.moved_down(self, distance: Int) -> Window {
  Window { low: @low + distance, high: @high + distance }
}
