// Keeps the ledger on disk. A step is one record in a write-ahead log, and holds both the
// contribution to subtract and the one to add, so after a crash it has either happened or not.
import bytes
import server/wal
import ./ledger { Contributions, Ledger, Step }

pub type Journal { log: wal.BlockingLog, pub readonly ledger: Ledger }

const log_name = "ledger"

// A record's first byte says what follows it.
const step_tag: u8 = 'S'
const checkpoint_tag: u8 = 'C'

// Recovers the ledger, or starts an empty one. No other process can open it until this one ends.
pub fn Journal.open(folder: Path, checkpoint_size: Int = 4 << 20) -> Journal {
  var recovered = Ledger.new()
  var log = wal.open_blocking(folder, log_name, record => replay(edit recovered, record))
  log.set_checkpoint_size(checkpoint_size)
  Journal { log, ledger: recovered }
}

// Recovers the ledger without changing anything, even while another process has it open.
pub fn read(folder: Path) -> Ledger {
  var recovered = Ledger.new()
  wal.read(folder, log_name, record => replay(edit recovered, record))
  recovered
}

pub fn Journal.commit(edit self, step: Step) {
  require @ledger.can_apply(step)

  // Nothing is counted, and so nothing can be published, until it's on disk.
  claim before Ledger.apply(_, _) { wal.BlockingLog.append returned _ }

  // Rule 1, whether or not the step could be saved.
  claim every known: Contributions {
    if (old @ledger).is_balanced(known) and step.outcome.agrees_with(known) {
      @ledger.is_balanced(known)
    }
  }

  @log.append(concat([[step_tag], bytes.encode(step)]))
  @ledger.apply(step)
  @log.checkpoint_if_due(put => {
    var record: List<u8> = [checkpoint_tag]
    bytes.encode_to(@ledger, edit record)
    put(record)
  })
}

// Returns false if the record is damaged, or doesn't follow from those before it.
fn replay(edit recovered: Ledger, record: [u8]) -> Bool {
  if record.first() == checkpoint_tag {
    recovered = bytes.try_decode<Ledger>(record[1..]) else return false
    return true
  }

  if record.first() != step_tag { return false }
  step = bytes.try_decode<Step>(record[1..]) else return false
  if not recovered.can_apply(step) { return false }
  recovered.apply(step)
  true
}
