// A build script that uses the package. It takes 1.4.2 through a beta and two release candidates to
// 2.0.0, and meets two refusals on the way.
import bumper { Entry, Version }

// Prints the outcome. If there's a new release, it becomes the last one.
fn release(edit last: Version, entries: [Entry], channel: Str? = none, build: Str? = none) {
  next = bumper.next(last, entries, channel, build) catch refusal {
    Console.print("{last} stays: {refusal}")
    return
  }

  Console.print("{last} -> {next.version} ({next.decided_by.kind.name}: {next.decided_by.summary})")
  last = next.version
}

fn main() {
  tidying = Entry { kind: :internal, summary: "Tidy the tests" }
  removal = Entry { kind: :breaking, summary: "Remove --xml" }
  repair = Entry { kind: :fix, summary: "Handle empty files" }

  var last = Version.parse("1.4.2+ci.88")
  release(edit last, [tidying])
  release(edit last, [tidying, removal], channel: "beta")
  release(edit last, [repair], channel: "rc")
  release(edit last, [tidying], channel: "beta")
  release(edit last, [tidying], channel: "rc")

  // The final release is given all the entries since the last stable one.
  release(edit last, [tidying, removal, repair], build: "ci.97")
}
