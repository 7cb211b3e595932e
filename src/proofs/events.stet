// Why the events of an edit's steps, one after another, tell all that the whole edit did.
part of airtight

spec fn Event.tells_all(self, before: Rooms, after: Rooms) -> Bool {
  reuses_no_id(before, after) and every id: RoomId {
    if @names(id) {
      @is_true_of(id, before.held(id), after.held(id))
    } else {
      after.held(id) == before.held(id)
    }
  }
}

proof fn one_event(event: Event, before: Rooms, after: Rooms) {
  require event.tells_all(before, after)
  claim tell_all([event], before, after)
  claim every id: RoomId { any_names([event], id) == event.names(id) }
}

proof fn more_events(first: [Event], second: [Event], start: Rooms, middle: Rooms, end: Rooms) {
  require tell_all(first, start, middle), tell_all(second, middle, end)
  require every id: RoomId { not (any_names(first, id) and any_names(second, id)) }
  claim tell_all(first + second, start, end)
  claim every id: RoomId {
    any_names(first + second, id) == (any_names(first, id) or any_names(second, id))
  }

  unfold tell_all(first, start, middle)
  unfold tell_all(second, middle, end)
}

proof fn one_more_event(first: [Event], event: Event, start: Rooms, middle: Rooms, end: Rooms) {
  require tell_all(first, start, middle), event.tells_all(middle, end)
  require every id: RoomId { not (any_names(first, id) and event.names(id)) }
  claim tell_all(first + [event], start, end)
  claim every id: RoomId {
    any_names(first + [event], id) == (any_names(first, id) or event.names(id))
  }

  one_event(event, middle, end)
  more_events(first, [event], start, middle, end)
}
