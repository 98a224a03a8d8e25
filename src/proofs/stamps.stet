// Shows that the rows which are found in sorted files are the crowds among the files as they came.
part of stamps

spec fn is_in_order(files: [(Moment, Day)]) -> Bool {
  every later in 0..files.size {
    every at in 0..later { files[at].0 <= files[later].0 }
  }
}

// In order of time, the files of any five minutes stand together.
proof fn crowds_are_neighbors(files: [(Moment, Day)], day: Int, crowd_size: Int) {
  require is_in_order(files), crowd_size >= 2
  claim has_crowd_on(files, day, crowd_size) == is_copying_day(files, day, crowd_size)

  prove every start in 0..files.size {
    if begins_crowd(files, start, crowd_size) {
      files.count(file => is_soon_after(files[start], file)) >= crowd_size
    }
  } by {
    row_is_counted(files, start, crowd_size)
  }

  prove every first in files {
    every member in files {
      if files.count(file => is_soon_after(first, file)) >= crowd_size
          and is_soon_after(first, member) {
        has_crowd_on(files, member.1, crowd_size)
      }
    }
  } by {
    crowd_is_in_rows(files, first, crowd_size)
  }
}

proof fn crowd_is_in_rows(files: [(Moment, Day)], first: (Moment, Day), crowd_size: Int) {
  require is_in_order(files), crowd_size >= 2
  claim every at in 0..files.size {
    if files.count(file => is_soon_after(first, file)) >= crowd_size
        and is_soon_after(first, files[at]) {
      has_crowd_on(files, files[at].1, crowd_size)
    }
  } by {
    crowd_is_a_row(files, first, at, crowd_size)
  }
}

proof fn row_is_counted(files: [(Moment, Day)], start: Int, crowd_size: Int) {
  require is_in_order(files), begins_crowd(files, start, crowd_size)
  claim files.count(file => is_soon_after(files[start], file)) >= crowd_size
}

proof fn crowd_is_a_row(files: [(Moment, Day)], first: (Moment, Day), at: Int, crowd_size: Int) {
  require is_in_order(files), crowd_size >= 2, 0 <= at < files.size, is_soon_after(first, files[at])
  require files.count(file => is_soon_after(first, file)) >= crowd_size
  claim has_crowd_on(files, files[at].1, crowd_size)

  low = files.find_where(file => is_soon_after(first, file)) else 0
  high = (files.find_last_where(file => is_soon_after(first, file)) else 0) + 1
  prove files[..low].count(file => is_soon_after(first, file)) == 0
  prove files[high..].count(file => is_soon_after(first, file)) == 0

  // So the whole crowd lies between those two, and some row of it has this file.
  start = min(at, high - crowd_size)
  prove begins_crowd(files, start, crowd_size) and start <= at < start + crowd_size
}
