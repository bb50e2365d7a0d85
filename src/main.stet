import cli
import io
import ./corridor { Length }
import ./design { Design }
import ./filter { Bits }
import ./hold
import ./mask { Mask, Refusal }
import ./mask_file { Unreadable }
import ./report

const exit_not_met: u8 = 1
const exit_refused: u8 = 2
const exit_output_lost: u8 = 3

// Designs a short filter whose integer coefficients fit a frequency mask.
// The mask has a line `rate HZ`, and lines `band NAME FROM TO LOWEST HIGHEST` in Hz and dB.
// A stopband's LOWEST is `none`.
// Either limit may be a slope `A:B`, a straight line from A dB at FROM to B dB at TO.
// `A:B:log` is straight against the logarithm of frequency.
data Options {
  mask: cli.FileOrDash,
  bits: Bits = 16,  // the word size of a coefficient, with its sign
  max_taps: Length = design.default_max_length,  // give up beyond this length
  unity: Bool,  // make the gain at 0 Hz exactly 0 dB, so that the coefficients add up to one
}

Options is cli.Cli { mask as "MASK" }

fn main() -> u8 {
  // The design is given the mask that was read, and the options that were asked for.
  claim before design.fit(mask, bits, max_length, default_limit) {
    any cli.read<Options>(_, _, _, _, _) returned options {
      bits == options.bits
        and max_length == options.max_taps
        and mask.is_unity == options.unity
        and default_limit == 255
        and last read_mask returned accepted
        and identical(accepted, mask)
    }
  }

  // With --unity, the filter that's printed adds up to exactly one, whether or not it passes.
  claim before report.describe(verdict, _) {
    any cli.read<Options>(_, _, _, _, _) returned options {
      if options.unity { verdict.filter.adds_up_to_one() }
    }
  }

  // What's printed is the report of that design, and the exit code is its verdict.
  claim before report.describe(verdict, _) {
    last design.fit returned found and identical(found.verdict, verdict)
  }

  claim if result == 0 or result == 1 {
    (any report.describe returned text { io.printed() == text.bytes })
      and last design.fit returned found
      and found.verdict.passes() == (result == 0)
  }

  // A pass comes with a message just when it's over the hold.
  claim if result == 0 {
    any design.fit(mask, _, _, _) returned found {
      hold.is_kept(mask, found.verdict.filter) == (complain never called)
    }
  }

  // Input is refused before any design is tried, and never after.
  claim (result == 2) == (design.fit never called)

  options = cli.read<Options>("maskfit") catch e { return cli.report(e) }
  mask = read_mask(options.mask, options.unity) catch e {
    complain(match e {
      io.Error(error) => "{error}"
      Unreadable(problem) => problem.message()
      Refusal(refusal) => report.refusal_message(refusal)
    })

    return exit_refused
  }

  found = design.fit(mask, options.bits, options.max_taps)
  io.write_stdout(report.describe(found.verdict, mask.rate)) catch e {
    complain("output was lost: {e}")
    return exit_output_lost
  }

  if found.verdict.passes() {
    if hold.worst_overshoot(mask, found.verdict.filter) is some(over) {
      complain(report.warning(over, mask))
    }

    return 0
  }

  complain("found no fit up to length {options.max_taps}. {advice(found)}")
  exit_not_met
}

fn read_mask(file: cli.FileOrDash, is_unity: Bool) -> Mask {
  claim if succeeds { result.is_unity == is_unity }

  mask = mask_file.parse(io.reader_or_stdin(file.path()).read_all().utf8_lossy())
  if is_unity { mask.with_unity() } else { mask }
}

fn advice(found: Design) -> Text {
  length =
    found.unrounded_length else return "None fits before rounding either, so raise --max-taps."
  "Length {length} fits before rounding, so raise --bits, or else --max-taps."
}

fn complain(message: Str) { io.print_error("maskfit: {message}") }
