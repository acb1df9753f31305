import ./census { Sighting }
import ./roll_csv
import ./samples { seen, stages_of }

fn saved(listings: [List<Sighting>], desk_device: Int = 7) -> List<u8> {
  roll_csv.encode(of_census(stages_of("z -> y -> x"), Census.of(listings), desk_device))
}

test "there's a row for each folder and each stage that it counts toward" {
  (moving, original, copied) = (seen("bo", 1), seen("ada", 2), seen("ada", 3))
  expect saved([[moving, original], [moving, copied], [original, seen("Cy", 4, none)]])
    == """
      case,stage,folder
      Cy,x,
      ada,z,d1-i2-b9
      ada,y,d1-i2-b9
      ada,y,d1-i3-b9
      ada,x,d1-i2-b9
      bo,z,d1-i1-b9
      bo,y,d1-i1-b9

      """.bytes
}

test "a roll is the same if the desk's disk is mounted under another number" {
  device = each(41, 42)
  ada = Sighting { name: "ada", identity: Identity { inode: Inode { device, number: 2 }, born: 9 } }
  expect saved([[ada]], device) == "case,stage,folder\nada,z,d0-i2-b9\n".bytes
}

test "a name that isn't UTF-8 is saved and sorted by its own bytes" {
  odd = seen(system.decode_file_name([0x80]), 1, none)
  expect saved([[seen("é", 2, none), odd]])
    == concat(["case,stage,folder\n", [0x80], ",z,\né,z,\n"])
}
