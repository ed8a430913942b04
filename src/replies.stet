// The reply that several writes share.
import json { Json }
import sql { Row }

// Names the row that a write added or changed.
pub data SavedId is Json, Row { id: Int }
