// While a device is being pushed to, its pages are a mix of two layouts, and some of its settings
// may be in neither. So the image that it had before is kept in a file until the push has finished.
import io

pub type Originals { folder: Path, _lock: io.Lock }

// Only one run can have the folder at a time. Fails with `:busy` if another has it.
pub fn Originals.open(take folder: Path) -> Originals {
  io.make_folders(folder)
  Originals { _lock: io.lock("{folder}/", wait: 0s), folder }
}

pub fn Originals.load(self, device: Str) -> List<u8>? {
  io.read(@path(device)) catch io.Error { reason: :missing, .. } { none }
}

pub fn Originals.save(self, device: Str, image: [u8]) { io.save_private(@path(device), image) }

pub fn Originals.remove(self, device: Str) { io.remove(@path(device)) }

fn Originals.path(self, device: Str) -> Path { "{@folder}/{device}.bin" }
