// Changing one entry changes the number of free pages by just what that entry adds or takes away.
part of pointer_map

proof fn count_follows(
  saved: [Entry],
  before: Map<PageId, Entry>,
  after: Map<PageId, Entry>,
  id: PageId,
) {
  require saved.size == layout.max_page_count, differ_only_at(before, after, id), after.has(id)

  claim free_count_of(saved, after)
    == free_count_of(saved, before)
      - Int((before.get(id) else saved[id]) is :free)
      + Int(after[id] is :free)

  prove with_changes(saved, after) == with_changes(saved, before).with_item_at(id, after[id])
}

proof fn every_count_follows(before: Map<PageId, Entry>, after: Map<PageId, Entry>, id: PageId) {
  require differ_only_at(before, after, id), after.has(id)

  claim every saved: List<Entry> {
    if saved.size == layout.max_page_count {
      free_count_of(saved, after)
        == free_count_of(saved, before)
          - Int((before.get(id) else saved[id]) is :free)
          + Int(after[id] is :free)
    }
  } by {
    count_follows(saved, before, after, id)
  }
}
