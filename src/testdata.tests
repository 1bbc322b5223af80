// The grids in testdata/.
import system { FakeDisk }

pub const files = embed "../testdata/"

pub fn read(name: Str) -> List<u8> {
  (_, contents) = files.first_where(((file, _)) => file == name) else panic("there's no such grid")
  copy contents
}

pub fn disk() -> FakeDisk {
  var fake = FakeDisk.new()
  for (name, contents) in files { fake.files["testdata/{name}"] = copy contents }
  fake
}
