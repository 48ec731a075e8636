// Why a carry through a row's buttons does what a loop over them would.
part of bank

// Whether these are the rows of the bank whose lowest lane is `base`.
spec fn Rows.serve(self, jobs: [Job], base: Int) -> Bool {
  0 <= base
    and base + lane_count <= jobs.size
    and base % lane_count == 0
    and every lane in 0..lane_count {
      job = jobs[base + lane]
      has_bit(@first, lane) == job.is_first
        and has_bit(@last, lane) == job.is_last
        and has_bit(@buttons, lane) == (job.kind is :button)
        and has_bit(@first_button, lane) == job.is_first_button
    }
}

// The lanes that get a carry from the one below.
spec fn carries(a: Lanes, b: Lanes) -> Lanes {
  opaque
  (a +% b) ^ a ^ b
}

proof fn adds_by_lanes(a: Lanes, b: Lanes) {
  claim not has_bit(carries(a, b), 0) by bits
  claim every lane in 1..64 {
    has_bit(carries(a, b), lane)
      == if has_bit(carries(a, b), lane - 1) {
        has_bit(a, lane - 1) or has_bit(b, lane - 1)
      } else {
        has_bit(a, lane - 1) and has_bit(b, lane - 1)
      }
  } by bits

  claim every lane in 0..64 {
    has_bit(a +% b, lane)
      == (has_bit(carries(a, b), lane) != (has_bit(a, lane) != has_bit(b, lane)))
  } by bits
}

// A carry can only reach a button that isn't its row's first.
spec fn Rows.have_carriers(self, jobs: [Job], base: Int) -> Bool {
  every lane in 0..lane_count {
    lowest = lowest_button(jobs, base + lane) - base
    has_bit(@carriers(), lane) == (has_bit(@buttons, lane) and not has_bit(@last, lane))
      and (not has_bit(@first_button, lane) or (has_bit(@buttons, lane) and lowest == lane))
      and has_bit(@carriers(), lane - 1)
        == (has_bit(@buttons, lane) and not has_bit(@first_button, lane))
      and (not has_bit(@carriers(), lane - 1)
        or lowest == lowest_button(jobs, base + lane - 1) - base)
      and (not has_bit(@buttons, lane) or (lowest >= 0 and has_bit(@first_button, lowest)))
  }
}

proof fn rows_have_carriers(rows: Rows, jobs: [Job], base: Int) {
  require is_chained(jobs), rows.serve(jobs, base)
  claim rows.have_carriers(jobs, base)
}

proof fn widens_to_all_buttons(rows: Rows, jobs: [Job], base: Int, firsts: Lanes) {
  require rows.have_carriers(jobs, base)
  require every lane in 0..lane_count {
    not has_bit(firsts, lane) or has_bit(rows.first_button, lane)
  }

  claim every lane in 0..lane_count {
    has_bit(rows.buttons_from(firsts), lane)
      == (has_bit(rows.buttons, lane) and has_bit(firsts, lowest_button(jobs, base + lane) - base))
  }

  adds_by_lanes(rows.carriers(), firsts)
  prove every lane in 0..lane_count {
    has_bit(carries(rows.carriers(), firsts), lane)
      == (has_bit(rows.carriers(), lane - 1)
        and has_bit(firsts, lowest_button(jobs, base + lane) - base))
  }
}

proof fn finds_all_buttons(rows: Rows, jobs: [Job], base: Int, lanes: Lanes) {
  require rows.have_carriers(jobs, base)
  claim every lane in 0..lane_count {
    has_bit(rows.with_all_buttons(lanes), lane)
      == (has_bit(rows.buttons, lane)
        and has_bit(rows.last, lane)
        and every each in lowest_button(jobs, base + lane) - base..lane + 1 {
          has_bit(lanes, each)
        })
  }

  adds_by_lanes(lanes & rows.carriers(), rows.first_button)
  prove every lane in 0..lane_count {
    has_bit(carries(lanes & rows.carriers(), rows.first_button), lane)
      == (has_bit(rows.carriers(), lane - 1)
        and every each in lowest_button(jobs, base + lane) - base..lane { has_bit(lanes, each) })
  }
}

proof fn finds_any_button(rows: Rows, jobs: [Job], base: Int, lanes: Lanes) {
  require rows.have_carriers(jobs, base)
  require every lane in 0..lane_count { not has_bit(lanes, lane) or has_bit(rows.buttons, lane) }
  claim every lane in 0..lane_count {
    has_bit(rows.with_any_button(lanes), lane)
      == (has_bit(rows.buttons, lane)
        and has_bit(rows.last, lane)
        and any each in lowest_button(jobs, base + lane) - base..lane + 1 { has_bit(lanes, each) })
  }

  adds_by_lanes(lanes & rows.carriers(), rows.carriers())
  prove every lane in 0..lane_count {
    has_bit(carries(lanes & rows.carriers(), rows.carriers()), lane)
      == (has_bit(rows.carriers(), lane - 1)
        and any each in lowest_button(jobs, base + lane) - base..lane { has_bit(lanes, each) })
  }
}
