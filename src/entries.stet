// Gathers the clues that belong to one picture, and weighs them in order of strength.
import time
import ./cameras { CameraDate, Doubt }
import ./copying
import ./dates { Day, Span, allows }
import ./estimates { Clue, Estimate, Source }
import ./family_list { FamilyList }
import ./folders { Level }
import ./gather { Inside }
import ./names { Mention, Name }
import ./occasions { Occasion, Sighting }
import ./stamps { Stamp }
import ./file_paths

// Something that's worth telling the owner, but isn't weighed.
pub type Remark =
  | about_copying(text: Text)  // a date in a name, such as "Backup 2015"
  | no_year(occasion: Text)
  | near_miss(occasion: Text)  // A name has all of its words, but doesn't mention it.
  | wrong_clock(day: Day)
  | unreadable(why: Text)
  | camera_unused(CameraDate, Doubt)
  | out_of_order(earlier: Text, later: Text)  // the paths of two pictures in its run
  | still_out_of_order(earlier: Text, later: Text)  // the same, found once every clue was weighed
  | read_differently(readings: List<Span>, paths: List<Text>)  // a date that those pictures share

pub data Entry {
  path: Text,
  counter: names.Counter?,
  stamp: Stamp,
  estimate: Estimate,
  sightings: List<Sighting>,
  is_in_scans: Bool,  // One of its folders speaks of scanning.
  remarks: List<Remark> = [],
  yearly: List<Clue> = [],  // These wait until the year is known.
  is_finished: Bool = false,
}

// Says whether this is the same picture as before, with the owner's date and every clue and remark
// that it had.
pub spec fn Entry.continues(self, before: Entry) -> Bool {
  @path == before.path
    and @stamp == before.stamp
    and @estimate.continues(before.estimate)
    and before.remarks.is_prefix_of(@remarks)
}

pub spec fn all_continue(all: [Entry], before: [Entry]) -> Bool {
  all.size == before.size and every at in 0..all.size { all[at].continues(before[at]) }
}

pub spec fn Entry.has_her_date(self, list: FamilyList) -> Bool {
  @estimate.told == if list.told.get(@path) is some(told) { told.readings } else { [] }
}

// Says whether the date inside the picture was weighed, or a remark says why it wasn't.
pub spec fn Entry.accounts_for(self, inside: Inside) -> Bool {
  match inside {
    :no_date => true
    :unreadable(why) => @remarks.has(:unreadable(why))
    :dated(exif) => (any finding in @estimate.findings {
      finding.clue.source is :camera(date) and date.exif == exif
    }) or any remark in @remarks { remark is :camera_unused(date, _) and date.exif == exif }
  }
}

spec fn Entry.has_occasion(self, occasion: Occasion) -> Bool {
  if occasion.is_yearly {
    any clue in @yearly { clue.readings == occasion.readings }
  } else {
    @estimate.has_clue(occasion.readings)
  }
}

spec fn are_weighed(mentions: [Mention], estimate: Estimate) -> Bool {
  every mention in mentions {
    mention.is_about_copying or estimate.has_clue(mention.readings)
  }
}

spec fn all_allow(mentions: [Mention], day: Int) -> Bool {
  every mention in mentions { mention.is_about_copying or allows(mention.readings, day) }
}

// Weighs all that's written about a picture.
pub fn Entry.new(path: Str, stamp: Stamp, name: Name, levels: [Level], list: FamilyList) -> Entry {
  claim result.path == path and result.stamp == stamp and result.has_her_date(list)

  // Every date in its name and its folders is weighed, with all of its readings.
  claim are_weighed(name.mentions, result.estimate)
  claim every level in levels { are_weighed(level.mentions, result.estimate) }

  // So is every occasion that it's matched to, unless that has to wait for a year.
  claim every sighting in result.sightings {
    result.has_occasion(list.occasions[sighting.occasion])
  }

  // A day stays possible unless one of those rules it out.
  claim every day: Day {
    if (list.told.get(path) is none or allows(result.estimate.told, day))
        and (every sighting in result.sightings {
          allows(list.occasions[sighting.occasion].readings, day)
        })
        and all_allow(name.mentions, day)
        and every level in levels { all_allow(level.mentions, day) } {
      allows(result.estimate.readings, day)
    }
  }

  estimate = if list.told.get(path) is some(told) {
    Estimate.from_owner(told.line, told.readings)
  } else {
    Estimate.unknown()
  }

  var matches = occasions.search(list.occasions, file_paths.stem(path), none)
  for level in levels { matches.add(level.matches) }
  sightings = occasions.most_specific(list.occasions, matches.sightings)
  is_in_scans = levels.any(level => level.mentions_scanning)
  var entry = Entry { path, counter: name.counter, stamp, estimate, sightings, is_in_scans }
  if sightings.is_empty() {
    for at in matches.near_misses { entry.remarks.push(:near_miss(list.occasions[at].name)) }
  }

  entry.weigh_occasions(list.occasions)
  entry.weigh_names(name, levels)
  entry
}

fn Entry.weigh_occasions(edit self, listed: [Occasion]) {
  claim @continues(old self) and @sightings == old @sightings
  claim every sighting in @sightings {
    0 <= sighting.occasion < listed.size and @has_occasion(listed[sighting.occasion])
  }

  claim every day: Day {
    if allows((old self).estimate.readings, day)
        and every sighting in @sightings { allows(listed[sighting.occasion].readings, day) } {
      allows(@estimate.readings, day)
    }
  }

  for sighting in @sightings {
    occasion = listed[sighting.occasion]
    readings = occasion.readings
    if occasion.is_yearly {
      @yearly.push(Clue {
        source: :yearly_occasion(occasion.name, occasion.date, sighting.folder),
        readings,
      })
    } else {
      @estimate.weigh(Clue { source: :occasion(occasion.name, sighting.folder), readings })
    }
  }
}

fn Entry.weigh_names(edit self, name: Name, levels: [Level]) {
  claim @continues(old self) and @sightings == old @sightings and @yearly == old @yearly
  claim are_weighed(name.mentions, @estimate)
    and every level in levels { are_weighed(level.mentions, @estimate) }
  claim every day: Day {
    if allows((old self).estimate.readings, day)
        and all_allow(name.mentions, day)
        and every level in levels { all_allow(level.mentions, day) } {
      allows(@estimate.readings, day)
    }
  }

  @weigh_mentions(name.mentions, none)
  for level in levels {
    @weigh_mentions(level.mentions, :folder(level.name, level.path))
  }
}

// If there's no folder, the dates are in the picture's own name.
fn Entry.weigh_mentions(edit self, mentions: [Mention], folder: Source?) {
  claim @continues(old self) and @sightings == old @sightings and @yearly == old @yearly
  claim are_weighed(mentions, @estimate)
  claim every day: Day {
    if allows((old self).estimate.readings, day) and all_allow(mentions, day) {
      allows(@estimate.readings, day)
    }
  }

  for mention in mentions {
    if mention.is_about_copying {
      @remarks.push(:about_copying(mention.text))
    } else {
      @estimate.weigh(Clue { source: folder else :name(mention.text), readings: mention.readings })
    }
  }
}

// This comes next after the folders.
pub fn Entry.weigh_inside(edit self, inside: Inside, list: FamilyList, today: time.Date) {
  claim @path == old @path and @estimate.continues(old @estimate) and @accounts_for(inside)
  claim if inside is :no_date { self == old self }

  match inside {
    :no_date => {}
    :unreadable(why) => @remarks.push(:unreadable(why))
    :dated(exif) => {
      correction = list.clocks.get(cameras.key(exif.camera))
      @weigh_camera(CameraDate { exif, correction }, today)
    }
  }
}

fn Entry.weigh_camera(edit self, date: CameraDate, today: time.Date) {
  // The day of a scan, of a photograph of an old print or of a wrong clock gives no date or
  // conflict.
  claim if @is_in_scans
      or copying.mentions_scanning(file_paths.stem(@path))
      or not date.exif.has_exposure
      or (every span in (old self).estimate.readings { dates.year_of(span.last) < 1990 })
      or date.real_day(today) is none {
    @estimate == old @estimate
  }

  // A camera that was right never costs a picture its real day.
  claim if date.real_day(today) is some(day) and allows((old self).estimate.readings, day) {
    allows(@estimate.readings, day)
  }

  real_day = date.real_day(today)

  // A file time on the day that a wrong clock showed came from that clock too.
  if @stamp.day == date.exif.day and real_day != date.exif.day { @stamp.kind = :wrong_clock }

  if @sign_of_print(date) is some(doubt) { return @remarks.push(:camera_unused(date, doubt)) }
  day = real_day else return @remarks.push(:camera_unused(date, :wrong_clock))
  @estimate.weigh(Clue { source: :camera(date), readings: [dates.only(day)] })
}

// A picture that's known to be older than this was taken on film, so its file is of a print.
const first_digital_day = time.Date { year: 1990, month: 1, day: 1 }.day_number()

// A scan or a photograph of a print has the date on which that copy was made.
fn Entry.sign_of_print(self, date: CameraDate) -> Doubt? {
  claim if every span in @estimate.readings { dates.year_of(span.last) < 1990 } {
    result is not none
  }

  if @is_named_as_scan() { return :named_as_scan }
  if not date.exif.has_exposure { return :no_exposure }
  is_old = @estimate.likely_days().all(span => span.last < first_digital_day)
  if is_old { :old_print } else { none }
}

// Returns the camera's day if that was used, even if it didn't fit.
pub fn Entry.camera_day(self) -> Day? {
  finding = try @estimate.findings.first_where(other => other.clue.source is :camera(_))
  finding.clue.readings[0].first
}

// Returns the camera's day and time, if they were used and fit.
pub fn Entry.camera_time(self) -> (Day, Int)? {
  for finding in @estimate.findings {
    if finding.clue.source is :camera(date) and finding.effect is not :conflicts {
      return (finding.clue.readings[0].first, date.exif.ms_since_midnight)
    }
  }

  none
}

// Says whether the file's time may stand as the picture's date. That's only when nothing is
// written.
pub fn Entry.can_go_by_file_time(self) -> Bool {
  @stamp.kind is :lone
    and @estimate.findings.is_empty()
    and not @is_copy_of_older()
    and @yearly.all(clue => clue.readings.any(span => span.has(@stamp.day)))
}

pub fn Entry.is_older_than_its_file(self) -> Bool { @estimate.hull().last + 1 < @stamp.day }

fn Entry.is_named_as_scan(self) -> Bool {
  @is_in_scans or copying.mentions_scanning(file_paths.stem(@path))
}

fn Entry.is_copy_of_older(self) -> Bool {
  @is_named_as_scan()
    or @remarks.any(remark => remark is :about_copying(_) | :camera_unused(_, :no_exposure))
}

pub spec fn Entry.went_by_file_time(self) -> Bool {
  @estimate.findings.size > 0 and @estimate.findings[0].clue.source is :saved_on(_)
}

pub fn Entry.go_by_file_time(edit self) {
  claim @continues(old self)
  claim every day: Int {
    if allows(@estimate.readings, day) { allows((old self).estimate.readings, day) }
  }

  claim if (old self).estimate.findings.is_empty() { @went_by_file_time() }
  claim if allows((old self).estimate.readings, @stamp.day)
      and every clue in old @yearly { allows(clue.readings, @stamp.day) } {
    allows(@estimate.readings, @stamp.day)
  }

  @estimate.weigh(Clue { source: :saved_on(@stamp), readings: [dates.only(@stamp.day)] })
  @weigh_yearly_occasions()
  @is_finished = true
}

// Weighs the weakest clues, if that hasn't been done.
pub fn Entry.finish(edit self) {
  claim @continues(old self)

  if @is_finished { return }
  @weigh_file_time()
  @weigh_yearly_occasions()
  @is_finished = true
}

fn Entry.weigh_file_time(edit self) {
  if @stamp.kind is :wrong_clock { return @remarks.push(:wrong_clock(@stamp.day)) }
  is_near = @estimate.readings.any(span => span.has(@stamp.day) and span.day_count() <= 366)
  if @stamp.kind is :lone and is_near and not @is_copy_of_older() {
    @estimate.weigh(Clue { source: :saved_on(@stamp), readings: [dates.only(@stamp.day)] })
  } else {
    @estimate.weigh(Clue { source: :saved_by(@stamp), readings: [@stamp.so_far()] })
  }
}

fn Entry.weigh_yearly_occasions(edit self) {
  claim @continues(old self)
  claim every day: Int {
    if allows(@estimate.readings, day) { allows((old self).estimate.readings, day) }
  }

  claim every day: Int {
    if allows((old self).estimate.readings, day)
        and every clue in old @yearly { allows(clue.readings, day) } {
      allows(@estimate.readings, day)
    }
  }

  for clue in replace(edit @yearly, []) {
    if @estimate.has_start() {
      @estimate.weigh(clue)
    } else if clue.source is :yearly_occasion(name, _, _) {
      @remarks.push(:no_year(name))
    }
  }
}
