// Where searches wait for their turn. Each holds one of the listener's slots meanwhile, and the
// listener evicts no client that has sent its line. So when a new client finds every slot taken,
// one of these is dismissed to make room.
import net
import tasks
import server/slots

const max_wait_for_turn = 30s

// `address` is from `listener.Connection.source`.
pub data Client { socket: net.ConnId, address: u64 }

// Runs the work once it has a turn, which addresses share. Returns none if the wait is too long or
// is canceled, or if the client is dismissed before the work begins.
pub fn in_turn<R>(client: Client, line: Str, at_once: Int, work: fn() -> R) -> R? {
  dismissal = tasks.Notify.new()
  _place = Lobby.join_line(Waiter { client, dismissal, session: tasks.current_unit() })
  tasks.cancel_when(
    () => try slots.run_when_free(line, () => at_once, max_wait_for_turn, () => {
      if Lobby.is_dismissed(client) { return none }  // Its turn came just too late.
      Lobby.leave_line(client)

      // Even `cores.compute` may do short work on this core, so let other clients go first.
      _ = tasks.sleep(0s)
      some(work())
    }),
    () => { _ = dismissal.wait_until(() => Lobby.is_dismissed(client)) },
  )
}

// Call this with each new client, before the listener looks for its slot. Whoever is dismissed is
// sent the goodbye.
pub fn make_room_for(newcomer: net.Conn, slot_count: Int, goodbye: Str) {
  Lobby.add(newcomer.id())
  if not Lobby.may_exceed(slot_count) { return }

  // Those who came in a burst haven't yet had the chance to leave, or to get in line.
  _ = tasks.sleep(0s)
  while Lobby.may_exceed(slot_count) {
    Waiter { client, session, .. } = Lobby.dismiss_one() else return

    // The listener would keep the slot until the client closed too, and new clients would back up.
    _ = Net.write_some(client.socket, goodbye)
    Net.close(client.socket)
    _ = session.end_notify().wait_until(() => session.has_ended())
  }
}

shared port Lobby = Clients { add, may_exceed, join_line, leave_line, dismiss_one, is_dismissed }

default Lobby = Clients {}

// A client holds its slot for a while after its handler has returned, so this goes by sockets.
type Clients {
  in_line: Map<net.ConnKey, Waiter> = Map(),
  in_line_by_address: Map<u64, List<net.ConnKey>> = Map(),  // with the newest last
  dismissed: Set<net.ConnKey> = Set(),
  others: Map<net.ConnKey, net.ConnId> = Map(),  // some of which may have been closed
}

type Waiter { client: Client, dismissal: tasks.Notify, session: tasks.UnitId }

unique type Place { client: Client } cleanup Lobby.leave_line(client)

fn Clients.add(edit self, socket: net.ConnId) { @others[socket.key()] = socket }

fn Clients.count(self) -> Int { @in_line.size + @others.size }

// Finding the closed sockets is slow, so this is exact only if there's someone to dismiss.
fn Clients.may_exceed(edit self, slot_count: Int) -> Bool {
  if @count() <= slot_count { return false }
  if @in_line.is_empty() and @count() / 2 <= slot_count { return true }

  for socket in @others.values() {
    if not Net.is_open(socket) { @others.swap_remove(socket.key()) }
  }

  @count() > slot_count
}

fn Clients.join_line(edit self, waiter: Waiter) -> Place {
  key = waiter.client.socket.key()
  @others.swap_remove(key)
  @in_line[key] = waiter
  @in_line_by_address.get_or_insert(waiter.client.address, []).push(key)
  Place { client: waiter.client }
}

fn Clients.leave_line(edit self, client: Client) {
  key = client.socket.key()
  @add(client.socket)
  @dismissed.swap_remove(key)
  @in_line.swap_remove(key)
  edit keys = @in_line_by_address.get(client.address) else return
  if keys.find(key) is some(at) { keys.remove(at) }
  if keys.is_empty() { @in_line_by_address.swap_remove(client.address) }
}

// Picks the newest search of the address that has the most in line, so that a flood pays first.
fn Clients.dismiss_one(edit self) -> Waiter? {
  newest = @in_line_by_address.filter_map((_, keys) => (keys.size, try keys.last()))
  (_, key) = try newest.max_by(((count, _)) => count)
  waiter = try @in_line.swap_remove(key)
  @leave_line(waiter.client)
  @dismissed.add(key)
  waiter.dismissal.wake_all()
  waiter
}

fn Clients.is_dismissed(self, client: Client) -> Bool { @dismissed.has(client.socket.key()) }
