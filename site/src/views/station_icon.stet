// The sign for each piece of equipment, which tells them apart without color.
import icons { Icon }
import ../rules/equipment { Station }

pub view StationIcon(station: Station) {
  match station {
    :mixer => <Icon name={icons.shell}/>
    :bench => <Icon name={icons.hand}/>
    :oven => <Icon name={icons.flame}/>
  }
}
