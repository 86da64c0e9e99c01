// Replies that several routes send.
import json { Json }
import sql { Row }

// The id of the row that a request added.
pub data Added is Json, Row { id: Int }
