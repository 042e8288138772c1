// `prober peek` prints one line of bytes.
part of main

fn peek(folder: Path, address: Str, writes: [Text]) {
  claim never uses Cartridge.read except [prober.peek]
  claim never uses Cartridge.write except [prober.peek]
  claim never uses Cartridge.reset except [prober.peek]
  claim never uses files except [files.read]

  // The cartridge isn't touched unless the arguments are right, and what's shown is what was read.
  claim before prober.peek(asked) { request.parse(address, writes) returned asked }
  claim before report.line_text(start, line) {
    any prober.peek(asked) returned found { start == asked.address and line == found }
  }

  asked = request.parse(address, writes) catch e { fail failures.wrong_argument(e) }
  var cartridge = load_cartridge(folder)
  line = failures.explain_faults(() => {
    with Bus = edit cartridge { prober.peek(asked) } catch Unsafe(reason) {
      fail failures.peek_refused(reason)
    }
  })

  io.write_stdout("{report.line_text(asked.address, line)}\n") catch e {
    fail failures.line_not_printed(e)
  }

  io.print_error(report.cost_text(cartridge.meter))
}
