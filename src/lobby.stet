// Where searches queue for their turn. Each holds one of the listener's slots meanwhile, and the
// listener evicts no client that has sent its query. So when a new client finds every slot taken,
// one of these is dismissed to make room.
import net
import tasks
import server/slots

const max_wait_for_turn = 30s

// `address` is from `listener.Connection.source`.
pub data Client { socket: net.ConnId, address: u64 }

// Runs the work once it has a turn in the queue of this name, where addresses take turns. Returns
// none if the wait is too long or is canceled, or if the client is dismissed before the work
// begins.
pub fn run_in_turn<R>(client: Client, queue: Str, at_once: Int, work: fn() -> R) -> R? {
  dismissal = tasks.Notify.new()
  _ticket = Lobby.join_queue(Waiter { client, dismissal, session: tasks.current_unit() })
  tasks.cancel_when(
    () => try slots.run_when_free(queue, () => at_once, max_wait_for_turn, () => {
      if Lobby.is_dismissed(client) { return none }  // Its turn came just too late.
      Lobby.leave_queue(client)

      // Even `cores.compute` may do short work on this core, so let other clients go first.
      _ = tasks.sleep(0s)
      some(work())
    }),
    () => { _ = dismissal.wait_until(() => Lobby.is_dismissed(client)) },
  )
}

// Call this with each new client, before the listener looks for its slot. Whoever is dismissed is
// sent the goodbye.
pub fn make_room_for(newcomer: net.Conn, slot_count: Int, goodbye: Str) {
  Lobby.add(newcomer.id())
  Lobby.forget_closed_if_due(slot_count)
  if Lobby.count() <= slot_count { return }

  // Those who came in a burst haven't yet had the chance to leave, or to join a queue.
  _ = tasks.sleep(0s)
  loop {
    Lobby.forget_closed_if_due(slot_count)
    if Lobby.count() <= slot_count { return }
    Waiter { client, session, .. } = Lobby.dismiss_one() else return

    // The listener would keep the slot until the client closed too, and new clients would back up.
    _ = Net.write_some(client.socket, goodbye)
    Net.close(client.socket)
    _ = session.end_notify().wait_until(() => session.has_ended())
  }
}

shared port Lobby = Clients {
  add,
  count,
  forget_closed_if_due,
  join_queue,
  leave_queue,
  dismiss_one,
  is_dismissed,
}

default Lobby = Clients {}

// Everyone who may hold a slot is in either `queued` or `unqueued`, and never in both. A client
// begins in `unqueued`, and goes back there when its turn comes, it gives up or it's dismissed. It
// holds its slot for a while after its handler has returned, so it stays until its socket is found
// to be closed.
type Clients {
  queued: Map<net.ConnKey, Waiter> = Map(),  // in any of the queues
  unqueued: Map<net.ConnKey, net.ConnId> = Map(),

  // The keys of `queued` again, with each address's newest last.
  queued_by_address: Map<u64, List<net.ConnKey>> = Map(),

  // Those whom `dismiss_one` took out of `queued`, until their `run_in_turn` has returned.
  dismissed: Set<net.ConnKey> = Set(),
}

type Waiter { client: Client, dismissal: tasks.Notify, session: tasks.UnitId }

// Takes its client out of the queue however the wait ends, even by a panic.
unique type QueueTicket { client: Client } cleanup Lobby.leave_queue(client)

fn Clients.add(edit self, socket: net.ConnId) { @unqueued[socket.key()] = socket }

// This includes the closed sockets that haven't been forgotten yet.
fn Clients.count(self) -> Int { @queued.size + @unqueued.size }

// Finding the closed sockets means looking at them all, so it's put off for as long as it can be.
fn Clients.forget_closed_if_due(edit self, slot_count: Int) {
  // Nobody may be dismissed to make room for a client that has gone.
  may_dismiss = @count() > slot_count and not @queued.is_empty()

  // Otherwise it only saves memory. With over twice as many sockets as slots, about half are sure
  // to be closed, so the search costs little for each that it finds.
  are_half_closed = @count() / 2 > slot_count
  if not (may_dismiss or are_half_closed) { return }

  for socket in @unqueued.values() {
    if not Net.is_open(socket) { @unqueued.swap_remove(socket.key()) }
  }
}

fn Clients.join_queue(edit self, waiter: Waiter) -> QueueTicket {
  key = waiter.client.socket.key()
  @unqueued.swap_remove(key)
  @queued[key] = waiter
  @queued_by_address.get_or_insert(waiter.client.address, []).push(key)
  QueueTicket { client: waiter.client }
}

// It does no harm to call this for a client that has already left.
fn Clients.leave_queue(edit self, client: Client) {
  key = client.socket.key()
  @add(client.socket)
  @dismissed.swap_remove(key)
  @queued.swap_remove(key)
  edit keys = @queued_by_address.get(client.address) else return
  if keys.find(key) is some(at) { keys.remove(at) }
  if keys.is_empty() { @queued_by_address.swap_remove(client.address) }
}

// Picks the newest search of the address that has the most queued, so that a flood pays first.
fn Clients.dismiss_one(edit self) -> Waiter? {
  newest = @queued_by_address.filter_map((_, keys) => (keys.size, try keys.last()))
  (_, key) = try newest.max_by(((count, _)) => count)
  waiter = try @queued.swap_remove(key)
  @leave_queue(waiter.client)
  @dismissed.add(key)
  waiter.dismissal.wake_all()
  waiter
}

fn Clients.is_dismissed(self, client: Client) -> Bool { @dismissed.has(client.socket.key()) }
