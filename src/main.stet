// The command. It reads a request, searches for designs, chooses among them and delivers the SVG.
import cli
import io
import ./advice { WithoutSwash }
import ./command_line { Options, read_colors, read_initials }
import ./frame { Frame }
import ./messages
import ./palette { Palette }
import ./promises
import ./search
import ./selection { Request }
import ./sheet { Numbered }

fn warn_of_swashes(cause: WithoutSwash, shape: Frame) {
  Log.line("monogram: {messages.swash_warning(cause, shape)}")
}

fn draw(shown: [Numbered], request: Request, colors: Palette) -> Text {
  claim if request is :pick(_, job) {
    any sheet.by_itself(one, width, _) returned page {
      identical((one, width), (shown[0], job.size)) and result == page
    }
  } else {
    any sheet.svg(all, _) returned page { identical(all, shown) and result == page }
  }

  match request {
    :sheet(_, _, _) => sheet.svg(shown, colors)
    :pick(_, job) => sheet.by_itself(shown[0], job.size, colors)
  }
}

fn deliver(page: Str, out: Path?) {
  // A sheet that couldn't be written doesn't count as delivered.
  claim if succeeds { io.save_or_print(_, _) returned _ }

  io.save_or_print(out, add => add(page))
}

fn main() -> u8 {
  // What's drawn is what was asked for.
  claim before draw(shown, request, _) {
    promises.have_initials_frame_and_count(shown)
      and promises.are_first_allowed(shown, request)
      and promises.are_best_unless_restricted(shown)
      and promises.are_checked_for_the_press(shown)
  }

  // Nobody is turned away while there's a design that meets their request.
  claim promises.good_request_reaches_selection()
  claim before search.best_designs(_, shape) { promises.is_frame_asked_for(shape) }
  claim before selection.choose(_, request) { promises.is_request_asked_for(request) }
  claim after selection.choose(_, _) returned shown { shown.is_empty() or deliver(_, _) called }

  // What's drawn is what's delivered, no other file is touched, and success means that it was.
  claim before deliver(page, _) { last draw(_, _, _) returned drawn and page == drawn }
  claim never uses files except [deliver]
  claim if result == 0 { deliver(_, _) returned _ }

  // A refusal is about the request that was turned down, and writes nothing.
  claim before advice.refusal(ranking, request) { selection.choose(ranking, request) called }
  claim if result is 1 | 2 { deliver never called }

  // A warning is true, and there's one just when a swash is delivered to somebody who wanted none.
  claim before warn_of_swashes(cause, shape) {
    promises.is_true_warning(cause) and promises.is_frame_asked_for(shape)
  }

  claim if result == 0 {
    any draw(shown, request, _) returned _ {
      (warn_of_swashes(_, _) called)
        == (request.avoids_swashes() and shown.any(one => one.artwork.design.has_swash()))
    }
  }

  options = cli.read<Options>("monogram") catch e { return cli.report(e) }
  initials = read_initials(options.initials) catch e {
    return cli.report(cli.invalid("monogram", e.message))
  }

  colors = read_colors(options.ink, initials) catch e {
    return cli.report(cli.invalid("monogram", e.message))
  }

  designs = search.best_designs(initials, options.frame)
  if designs.is_empty() {
    return io.report(1, "monogram: no overlap of these initials could be woven")
  }

  request = options.request()
  shown = selection.choose(designs, request)
  if shown.is_empty() {
    (code, message) = messages.explain(advice.refusal(designs, request))
    return io.report(code, "monogram: {message}")
  }

  page = draw(shown, request, colors)
  deliver(page, options.out?.path()) catch e {
    return io.report(3, "monogram: couldn't write the sheet: {e}")
  }

  if advice.warning(designs, request, shown) is some(cause) {
    warn_of_swashes(cause, options.frame)
  }

  0
}
