// While a device is being pushed to, its pages are a mix of two layouts, and some of its settings
// may be in neither. So the image that it had before is kept in a file until the push has finished.
import io

pub type Originals { folder: Path, _lock: io.Lock }

// Only one run can have the folder at a time. Fails with `:busy` if another has it.
pub fn Originals.open(take folder: Path) -> Originals {
  claim never uses files except [io.make_folders, io.lock]
  claim if succeeds { io.lock returned _ }

  io.make_folders(folder)
  Originals { _lock: io.lock("{folder}/", wait: 0s), folder }
}

// Returns the devices that have a saved original.
pub fn Originals.devices(self) -> List<Text> {
  io.list_names(@folder).filter_map(name => copy try name.strip_suffix(".bin"))
}

pub fn Originals.load(self, device: Str) -> List<u8>? {
  // It's none only if there's no such file, and not if the file can't be read.
  claim never uses files except [io.read]
  claim before io.read(path, _) { identical(path, @path(device)) }
  claim if succeeds and result is some(image) { io.read returned image }
  claim if succeeds and result is none { io.read failed io.Error { reason: :missing, .. } }

  io.read(@path(device)) catch io.Error { reason: :missing, .. } { none }
}

pub fn Originals.save(self, device: Str, image: [u8]) {
  // This kind of save leaves the old file or the new one, and is synced by the time it returns.
  claim never uses files except [io.save_private]
  claim before io.save_private(path, bytes) { identical(path, @path(device)) and bytes == image }
  claim if succeeds { io.save_private returned _ }

  io.save_private(@path(device), image)
}

pub fn Originals.remove(self, device: Str) {
  claim never uses files except [io.remove]
  claim before io.remove(path, _) { identical(path, @path(device)) }

  io.remove(@path(device))
}

fn Originals.path(self, device: Str) -> Path { "{@folder}/{device}.bin" }
