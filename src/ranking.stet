// Which services come first.
import ./region { Region }

// The services by their own priority. In a tie, the one that's running better now comes first, so
// that nothing is stopped only to start its equal. After that, they keep their listed order.
pub fn by_priority(region: Region) -> List<Size> {
  var numbers = List<Size>()
  for number in 0..region.services.size { numbers.push(number) }
  numbers.sort_by(number => {
    service = region.services[number]
    (service.priority, -service.current.level)
  })

  numbers
}
