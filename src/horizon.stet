// Keeps the horizon on disk as the name of an empty file, which horizon_name.stet spells.
//
// A rename moves it in one step, which can't be torn and needs no free space. So a purge, which has
// to move the horizon before it can delete anything, still works on a full disk.
import crc
import io
import ./bucket { Damaged }
import ./horizon_name { FolderId, Mark, file_name, is_changed_mark, parse_file_name }

pub fn folder_id(folder: Path) -> FolderId {
  found = io.stat(folder) else fail io.error(folder, :missing)
  crc.crc32c(0, "{found.device} {found.inode}")
}

fn path(folder: Path, mark: Mark) -> Path { "{folder}/{file_name(mark)}" }

// Copying a backup over the store can leave an older mark beside the current one, so there may be
// several. If any was changed it may have been the latest, so none are used.
pub fn load(folder: Path) -> List<Mark> {
  claim if succeeds {
    any io.list_names(listed) returned names {
      identical(listed, folder)
        and not names.any(name => is_changed_mark(name))
        and every mark: Mark { result.has(mark) == names.has(file_name(mark)) }
    }
  }

  names = io.list_names(folder)
  if names.first_where(name => is_changed_mark(name)) is some(file) { fail Damaged { file } }
  names.filter_map(parse_file_name)
}

pub type Marks = List<Mark> where it.size > 0

// A store with no mark has lost its horizon. Taking one from the clock could bring back its
// expired events.
pub fn at_least_one(take found: List<Mark>) -> Marks {
  claim if (old found).is_empty() { fails } else { succeeds and result == old found }

  Marks.of(found) else fail Damaged { file: "horizon" }
}

pub fn latest(marks: Marks) -> Mark {
  claim marks.has(result) and every other in marks { other.time <= result.time }

  marks.max_by(mark => mark.time) else panic("there's a mark")
}

pub fn create(folder: Path, mark: Mark) {
  claim if succeeds { io.save_new(path(folder, mark), _, _) returned _ }
  claim io.save_new.calls.size <= 1
  claim never uses files except [io.save_new]

  io.save_new(path(folder, mark), [])
}

// When this returns, `to` survives a power cut.
pub fn advance(folder: Path, from: Mark, to: Mark) {
  proved require from.time <= to.time and to.generation is not :first
  claim if succeeds {
    io.rename(path(folder, from), path(folder, to), true) returned _
      or (to == from and io.sync(folder) returned _)
  }

  // Nothing else is done to the mark, so it's never moved back or left missing.
  claim before io.rename(source, target, _) {
    identical(source, path(folder, from)) and identical(target, path(folder, to))
  }

  claim never uses files except [io.rename, io.sync]

  if to != from {
    io.rename(path(folder, from), path(folder, to))
  } else {
    // The run that moved it here may have been killed before it synced.
    io.sync(folder)
  }
}

// An older mark that stayed would pass for the horizon if the current one were lost.
pub fn remove_older(folder: Path, current: Mark) {
  claim before io.remove(removed, _) {
    any mark: Mark {
      mark != current and mark.time <= current.time and identical(removed, path(folder, mark))
    }
  }

  claim never uses files except [files.read, io.remove, io.sync]

  older = load(folder).filter(mark => mark != current and mark.time <= current.time)
  for mark in older { io.remove(path(folder, mark), durable: false) }
  if not older.is_empty() { io.sync(folder) }
}
