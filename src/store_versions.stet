// Requests about earlier versions. The pages only know the present, so these go by the log alone.
part of store

// Returns this meeting's versions, or every meeting's, oldest first.
pub fn Store.history(self, meeting: Number?) -> List<Version> {
  if meeting is some(number) { @check_has(number) }
  log = @log.entries_after(Tip {})
  history.versions(log).filter(version => meeting is none or version.entry.meeting == meeting)
}
