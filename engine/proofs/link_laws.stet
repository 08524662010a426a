part of link_laws

proof fn day_is_no_sooner(schedule: Schedule, file: Size, other: Size) {
  require file < schedule.archive.size(), other < schedule.archive.size()
  require other == file or leads_to(schedule.archive.links, file, other)
  claim if schedule.finding(file).day() is some(day) {
    schedule.own_answers()[other].day() is some(own) and own <= day
  }
}
