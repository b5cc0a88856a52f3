// Keeps the ledger on disk. A step is one record in a write-ahead log, and holds both the
// contribution to subtract and the one to add, so after a crash it has either happened or not.
import bytes
import error
import io
import server/wal
import ./ledger { Contributions, Ledger, Step }

pub type Journal { log: wal.BlockingLog, pub readonly ledger: Ledger }

const log_name = "ledger"

// A record's first byte says what follows it.
const step_tag: u8 = 'S'
const checkpoint_tag: u8 = 'C'

spec fn is_record_of(record: [u8], step: Step) -> Bool {
  record.first() == step_tag and bytes.spells(record[1..], step)
}

// Recovers the ledger, or starts an empty one. No other process can open it until this one ends.
pub fn Journal.open(folder: Path, checkpoint_size: Int = 4 << 20) -> Journal {
  var recovered = Ledger.new()
  var log = wal.open_blocking(folder, log_name, record => replay(edit recovered, record))

  // After a crash, what was replayed is only sure to last once the log has been copied.
  if not log.is_ok() {
    fail error.other("the journal can't be recovered until the disk has room")
  }

  log.set_checkpoint_size(checkpoint_size)
  Journal { log, ledger: recovered }
}

// Recovers the ledger without changing anything, even while another process has it open.
pub fn read(folder: Path) -> Ledger {
  var recovered = Ledger.new()
  wal.read(folder, log_name, record => replay(edit recovered, record))
  recovered
}

// The log is always these two files.
pub fn stat_files(folder: Path) -> List<io.Stat?> {
  [io.stat("{folder}/{log_name}.0"), io.stat("{folder}/{log_name}.1")]
}

pub fn Journal.commit(edit self, step: Step) {
  require @ledger.can_apply(step)

  // Nothing is counted, and so nothing can be published, until it's on disk.
  claim before Ledger.apply(_, _) { wal.BlockingLog.append returned _ }
  claim if succeeds { Ledger.apply(_, step) returned _ }

  // The step is saved whole, in one record.
  claim wal.BlockingLog.append.calls.size <= 1
  claim before wal.BlockingLog.append(_, record) { is_record_of(record, step) }

  // Rule 1, whether or not the step could be saved.
  claim every known: Contributions {
    if (old @ledger).is_balanced(known) and step.outcome.agrees_with(known) {
      @ledger.is_balanced(known)
    }
  }

  @log.append(concat([[step_tag], bytes.encode(step)]))
  @ledger.apply(step)
  @log.checkpoint_if_due(put => {
    var record: List<u8> = [checkpoint_tag]
    bytes.encode_to(@ledger, edit record)
    put(record)
  })
}

// Returns false if the record is damaged, or doesn't follow from those before it.
fn replay(edit recovered: Ledger, record: [u8]) -> Bool {
  // A step that's read back is applied just if it's due, and keeps rule 1 as it did at first.
  claim if record.first() == step_tag and bytes.try_decode<Step>(record[1..]) is some(step) {
    result == (old recovered).can_apply(step)
      and (Ledger.apply(_, step) returned _) == result
      and every known: Contributions {
        if (old recovered).is_balanced(known) and step.outcome.agrees_with(known) {
          recovered.is_balanced(known)
        }
      }
  }

  claim if not result { identical(recovered, old recovered) }

  if record.first() == checkpoint_tag {
    recovered = bytes.try_decode<Ledger>(record[1..]) else return false
    return true
  }

  if record.first() != step_tag { return false }
  step = bytes.try_decode<Step>(record[1..]) else return false
  if not recovered.can_apply(step) { return false }
  recovered.apply(step)
  true
}
