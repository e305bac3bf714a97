// What one node holds, as the auditor and the reports see it from outside.
import ./entries { CustomerId, Entry, Position }
import ./members { NodeId }
import ./node { Node }

pub type FileName = snapshot(last: Int) | draft | download | log

pub fn FileName.label(self) -> Text {
  match self {
    :snapshot(last) => "snapshot {last}"
    :draft => "draft"
    :download => "download"
    :log => "log"
  }
}

pub data File { name: FileName, entries: [Entry] }

pub data Inventory {
  node: NodeId,
  leads_term: Int?,
  base: Int,  // the number of the entry before the log's first
  last: Position,
  commit: Int,
  files: List<File>,
  erased: read Set<CustomerId>,
  cleared: read Set<CustomerId>,
  completed: read Set<CustomerId>,
}

spec fn Inventory.shows(self, entries: [Entry]) -> Bool {
  entries.is_empty() or any file in @files { file.entries == entries }
}

pub fn Inventory.of(node: Node) -> Inventory {
  // A file that was left out would be hidden from the audit and from the reports.
  claim result.shows(node.store.log) and result.shows(node.store.download)
  claim every snapshot in node.store.snapshots { result.shows(snapshot.records) }
  claim if node.store.draft is some(draft) { result.shows(draft.records) }

  store = node.store
  var files = List<File>()
  for snapshot in store.snapshots {
    files.push(File { name: :snapshot(snapshot.last.number), entries: snapshot.records })
  }

  if store.draft is some(draft) { files.push(File { name: :draft, entries: draft.records }) }
  if not store.download.is_empty() {
    files.push(File { name: :download, entries: store.download })
  }

  files.push(File { name: :log, entries: store.log })

  Inventory {
    node: node.id(),
    leads_term: if node.is_leader() { store.term } else { none },
    base: store.base().number,
    last: store.last(),
    commit: node.commit,
    files,
    erased: store.erased,
    cleared: store.cleared,
    completed: store.completed,
  }
}
