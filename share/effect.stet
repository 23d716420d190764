// What a change does to one request. The server works these out for a change to the trips, and the
// page for a change to a folder paper.
import ./details { Details, Kind }
import ./outlook { Outlook }

pub data Effect { key request_id: Text, child: Text, kind: Kind, was: Outlook, now: Outlook }

pub fn Effect.new(request_id: Str, asked: Details, was: Outlook, now: Outlook) -> Effect {
  Effect { request_id, child: asked.child, kind: asked.kind, was, now }
}
