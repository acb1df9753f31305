// What the file system knows a folder by, wherever it's moved and whatever it's called.
import unix { Metadata }

// Folders that exist at the same time never share an inode.
pub data Inode { device: Int, number: Int }

// A deleted folder's inode is soon given to a new one, so `born` tells them apart, where it can be
// read.
pub data Identity { inode: Inode, born: Int? }

pub fn Inode.of(folder: Metadata) -> Inode { Inode { device: folder.device, number: folder.inode } }
