// Why two memories that say the same give the same answers.

part of memory

spec fn are_before(
  visible: [Piece],
  stale: [Sighting],
  lost: [ScoutId],
  fallen: [Fall],
  limit: Int,
) -> Bool {
  (every piece in visible { rank(piece.scout) < limit })
    and (every marker in stale { rank(marker.scout) < limit })
    and (every id in lost { rank(id) < limit })
    and every fall in fallen { rank(fall.scout) < limit }
}

pub proof fn like_memories_have_one_view(a: Memory, b: Memory) {
  require a.is_like(b)
  claim a.view() == b.view()

  unfold a.is_like(b)
  (ours, theirs) = (a.view(), b.view())
  prove every id: ScoutId { a.tracks.keys().has(id) == b.tracks.keys().has(id) }

  prove every piece: Piece { ours.visible.has(piece) == theirs.visible.has(piece) }
  prove every marker: Sighting { ours.stale.has(marker) == theirs.stale.has(marker) }
  prove every id: ScoutId { ours.lost.has(id) == theirs.lost.has(id) }
  prove every fall: Fall { ours.fallen.has(fall) == theirs.fallen.has(fall) }
  same_members_sorted(ours.visible, theirs.visible, (x, y) => rank(x.scout) < rank(y.scout))
  same_members_sorted(ours.stale, theirs.stale, (x, y) => rank(x.scout) < rank(y.scout))
  same_members_sorted(ours.lost, theirs.lost, (x, y) => rank(x) < rank(y))
  same_members_sorted(ours.fallen, theirs.fallen, (x, y) => rank(x.scout) < rank(y.scout))
}

pub proof fn like_memories_have_one_track(a: Memory, b: Memory, id: ScoutId) {
  require a.is_like(b)
  claim identical(a.tracks.get(id), b.tracks.get(id))

  unfold a.is_like(b)
  if a.tracks.get(id)?.region is some(ours) and b.tracks.get(id)?.region is some(theirs) {
    cell_set.same_cells(ours, theirs)
  }
}
