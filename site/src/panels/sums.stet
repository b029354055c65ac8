// Shows that each row adds up to its wall.
import ../rules/catalog { Tier }
import ../rules/dimensions
import ../rules/kitchen { Kitchen }
import ../rules/room { Side }
import ../rules/ruler { Ruler }

pub view Sum(kitchen: Kitchen, side: Side, tier: Tier, label: Str, ruler: Ruler = :inches) {
  <div class="sum">
    <dt>{label}</dt>
    <dd>
      for i, total in dimensions.totals(kitchen, side, tier, ruler) {
        if i > 0 { " + " }
        <span class="use-{total.use.name}">
          <b>{total.length.figure()}</b>" {total.use.label}"
        </span>
      }
      " = "
      <b>{ruler.show(kitchen.room.wall(side).length)}</b>
    </dd>
  </div>
}
