// Who may use the books when. Questions share a lock on the books' folder, and a keeper has it
// alone from its first change until it has published, so they see the journal and the sheets at one
// moment. The kernel lets new readers in past a writer that's waiting, so a keeper also shuts a
// gate while it waits, and each question has to pass that first.
import io

const gate_name = ".gate"

// Waits for just the questions that are running. The turn lasts until the result is dropped.
pub fn wait_to_change(top: io.Folder) -> io.Lock {
  gate = top.open_to_write(gate_name, durable: false)
  gate.lock()
  top.lock()
}

// Waits for a keeper that's making changes, or is waiting to. The turn lasts until the result is
// dropped.
pub fn wait_to_read(top: Path) -> io.Lock {
  pass_gate(top)
  io.lock("{top}/", shared: true)
}

// It lets go at once, or questions that overlap could keep a keeper from shutting the gate. If
// there's none, no keeper is waiting.
fn pass_gate(top: Path) {
  gate = io.open("{top}/{gate_name}") catch io.Error { reason: :missing, .. } { return }
  gate.lock(shared: true)
}
