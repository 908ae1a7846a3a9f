// The command. It reads a request, searches for designs, chooses among them and delivers the SVG.
import cli
import io
import ./advice { WithoutSwash }
import ./command_line { Options, read_colors, read_initials }
import ./frame { Frame }
import ./messages
import ./palette { Palette }
import ./press { Press }
import ./search
import ./selection { Request }
import ./sheet { Numbered }

fn warn_of_swashes(cause: WithoutSwash, shape: Frame) {
  Log.line("monogram: {messages.swash_warning(cause, shape)}")
}

fn draw(shown: [Numbered], request: Request, colors: Palette) -> Text {
  claim if request is :pick(_, job) {
    any sheet.by_itself(one, width, _) returned page {
      identical((one, width), (shown[0], job.size)) and result == page
    }
  } else {
    any sheet.svg(all, _) returned page { identical(all, shown) and result == page }
  }

  match request {
    :sheet(_, _, _) => sheet.svg(shown, colors)
    :pick(_, job) => sheet.by_itself(shown[0], job.size, colors)
  }
}

fn deliver(page: Str, out: Path?) {
  // A sheet that couldn't be written doesn't count as delivered.
  claim if succeeds { io.save_or_print(_, _) returned _ }

  io.save_or_print(out, add => add(page))
}

fn main() -> u8 {
  // Every design that's drawn has the initials that were asked for, in order, and is in the frame
  // that was asked for. There's at least one, and there are no more than were asked for.
  claim before draw(shown, _, _) {
    any cli.read<Options>(_, _, _, _, _) returned asked {
      1 <= shown.size <= asked.count and any read_initials(text) returned letters {
        text == asked.initials
          and every one in shown { one.artwork.design.answers(letters, asked.frame) }
      }
    }
  }

  // With no size, and swashes welcome, they're the first of the best designs, so a larger count
  // only adds designs at the end.
  claim before draw(shown, _, _) {
    any cli.read<Options>(_, _, _, _, _) returned asked {
      asked.size is not none or asked.no_swashes or any search.best_designs(_, _) returned best {
        identical(shown.map(one => one.artwork.design), best[..min(asked.count, best.size)])
      }
    }
  }

  // Whatever the options, they're the first that the request allows, under their own numbers.
  claim before draw(shown, request, _) {
    any cli.read<Options>(_, _, _, _, _) returned asked {
      identical(request, asked.request())
        and any search.best_designs(_, _) returned best { request.gets(shown, best) }
    }
  }

  // Each was checked for the size and the press that were asked for.
  claim before draw(shown, _, _) {
    any cli.read<Options>(_, _, _, _, _) returned asked {
      if asked.size is some(size) {
        finest = Press { size, finest: asked.finest else 0.15 }.finest_in(asked.frame)
        every one in shown { one.artwork.holds(finest) }
      }
    }
  }

  // Nobody is turned away: a request that can be read is searched for, and any design that's found
  // leads to a sheet, unless the request allows none of them.
  claim after cli.read<Options>(_, _, _, _, _) returned asked {
    read_initials(asked.initials) called
  }

  claim after read_initials(_) returned letters { read_colors(_, letters) called }
  claim after read_colors(_, letters) returned _ { search.best_designs(letters, _) called }
  claim before search.best_designs(_, shape) {
    any cli.read<Options>(_, _, _, _, _) returned asked { shape == asked.frame }
  }

  claim after search.best_designs(_, _) returned best {
    best.is_empty() or selection.choose(best, _) called
  }

  claim before selection.choose(_, request) {
    any cli.read<Options>(_, _, _, _, _) returned asked { identical(request, asked.request()) }
  }

  claim after selection.choose(_, _) returned shown { shown.is_empty() or deliver(_, _) called }

  // That sheet is what's delivered, no other file is touched, and success means that it was.
  claim before deliver(page, _) { last draw(_, _, _) returned drawn and page == drawn }
  claim never uses files except [deliver]
  claim if result == 0 { deliver(_, _) returned _ }

  // There's a warning just when a swash is delivered to somebody who asked for none.
  claim if result == 0 {
    any draw(shown, request, _) returned _ {
      (warn_of_swashes(_, _) called)
        == (request.avoids_swashes() and shown.any(one => one.artwork.design.has_swash()))
    }
  }

  // What it says is true of the frame and the finest that were asked for.
  claim before warn_of_swashes(cause, shape) {
    any cli.read<Options>(_, _, _, _, _) returned asked {
      shape == asked.frame and any search.best_designs(_, _) returned best {
        (cause is :no_such_design) == (every design in best { design.has_swash() })
          and any advice.warning(ranking, request, _) returned some(found) {
            identical((ranking, request, found), (best, asked.request(), cause))
          }
      }
    }
  }

  // A refusal is about the request that was turned down, and writes nothing.
  claim before advice.refusal(ranking, request) { selection.choose(ranking, request) called }
  claim if result is 1 | 2 { deliver never called }

  options = cli.read<Options>("monogram") catch e { return cli.report(e) }
  initials = read_initials(options.initials) catch e {
    return cli.report(cli.invalid("monogram", e.message))
  }

  colors = read_colors(options.ink, initials) catch e {
    return cli.report(cli.invalid("monogram", e.message))
  }

  designs = search.best_designs(initials, options.frame)
  if designs.is_empty() {
    return io.report(1, "monogram: no overlap of these initials could be woven")
  }

  request = options.request()
  shown = selection.choose(designs, request)
  if shown.is_empty() {
    (code, message) = messages.explain(advice.refusal(designs, request))
    return io.report(code, "monogram: {message}")
  }

  page = draw(shown, request, colors)
  deliver(page, options.out?.path()) catch e {
    return io.report(3, "monogram: couldn't write the sheet: {e}")
  }

  if advice.warning(designs, request, shown) is some(cause) {
    warn_of_swashes(cause, options.frame)
  }

  0
}
