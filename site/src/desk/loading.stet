// Opens the analyst's own file. The desk only hears of one that has been read to its end.
import ../files/batch { Batch }
import ../files/reading { read_batch }
import ../files/refusal { Refusal }
import ./open_card
import ./purchases

pub data RefusedFile { name: Text, refusal: Refusal }

// The latest file, if it was refused.
pub var refused: RefusedFile? = none

pub action load(file: File) {
  restart if running

  @refused = none
  name = Files.name(file)
  batch = await read(file) catch refusal {
    @refused = RefusedFile { name, refusal }
    return
  }

  // She may have opened a card while the file was being read.
  open_card.close()
  purchases.show_file(purchases.LoadedFile { name, batch })
}

fn read(file: File) -> Batch {
  text = await Files.read_text(file) else fail Refusal.not_text
  read_batch(text)
}

pub fn dismiss_refusal() { @refused = none }

pub fn back_to_samples() {
  load.stop()
  @refused = none
  purchases.close_file()
}
