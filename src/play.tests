import io
import system { FakeDisk, FakeStdout }
import ./levels { Level }

// Input that fails once `unread` runs out, as a terminal does when it hangs up.
shared type BrokenInput { unread: List<u8> = [] }

BrokenInput is Stdin {
  fn read(edit self, _max_bytes: Int) -> Stdin.read {
    if @unread.is_empty() { :failed(:other) } else { :ok([@unread.remove(0)]) }
  }

  fn read_into(edit self, edit into: [u8]) -> Stdin.read_into {
    system.copy_input_(@read(into.size), edit into)
  }

  fn open_file(self) -> Stdin.open_file { :stream }
  fn stat_file(self) -> Stdin.stat_file { :stream }
}

with Stdin = BrokenInput {}, Console = FakeStdout.new(), Disk = FakeDisk.new()

test "a duel whose input breaks is still explained, and then the failure is reported" {
  covered = "In dip 1, the gremlin held its finger over section 1 (X)."
  (role, typed, leak, finger) = each(
    (Role.mechanic(none), "dip 1 6\ndip 7 12\n", 1, covered),
    (Role.gremlin, "0\n0\n", 11, "The gremlin never used its finger."),
  )
  Stdin.unread.extend(typed)
  expect run(Level.easy.rules(role.side()), role) fails io.Error { reason: :other, .. }
  expect Console.out.ends_with("""
    The leak was in section {leak}.
    {finger}
    The repair is abandoned.

    """)
}
