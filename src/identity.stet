// What the file system knows a folder by, wherever it's moved and whatever it's called.
import file_details
import io
import unix { FileInfo, Metadata }

// Folders that exist at the same time never share an inode.
pub data Inode { device: Int, number: Int }

// A deleted folder's inode is soon given to a new one, so `born` tells them apart, where it can be
// read.
pub data Identity { inode: Inode, born: Int? }

pub fn Inode.of(folder: Metadata) -> Inode { Inode { device: folder.device, number: folder.inode } }

// The folder is open, so each part is of the same one, even if that moves meanwhile.
pub fn Identity.of(folder: io.Folder) -> Identity {
  inode = Inode.of(file_details.metadata_of(folder))
  born = match FileInfo.id_of(folder.handle) {
    :ok(id) => id.created
    :unsupported => none
    :failed(reason) => fail folder.error("", reason)
  }

  Identity { inode, born }
}
