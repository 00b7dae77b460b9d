import ./kinds { Kind }
import ./plate { Details }

pub view DetailsFields(edit details: Details, kind: Kind) {
  <label>"Locomotive" <input maxlength="60" value={edit @details.engine}/></label>
  <label>
    "Plate name" <input maxlength="60" placeholder={kind.label} value={edit @details.name}/>
  </label>
  <label>"Inspector" <input maxlength="60" value={edit @details.inspector}/></label>
}
