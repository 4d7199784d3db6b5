// Opens the analyst's own file. The desk only hears of one that has been read to its end.
import ../files/batch { Batch }
import ../files/refusal { Refusal }
import ../files/sheet { read_rows }
import ./desk

// The latest file's name and fault, if it was refused.
pub var refused: (Text, Refusal)? = none

pub action load(file: File) {
  restart if running

  @refused = none
  name = Files.name(file)
  batch = await read(file) catch refusal {
    @refused = (name, refusal)
    return
  }

  desk.show_file(name, batch)
}

fn read(file: File) -> Batch {
  text = await Files.read_text(file) else fail Refusal.not_text
  Batch.of(read_rows(text))
}

pub fn dismiss_refusal() { @refused = none }

pub fn back_to_samples() {
  load.stop()
  @refused = none
  desk.close_file()
}
