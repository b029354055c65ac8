// Shows that each row adds up to its wall.
import ../rules/catalog { Tier }
import ../rules/inches
import ../rules/kitchen { Kitchen }
import ../rules/room { Side }
import ../rules/tally

pub view Sum(kitchen: Kitchen, side: Side, tier: Tier, label: Str) {
  <div class="sum">
    <dt>{label}</dt>
    <dd>
      for i, share in tally.of(kitchen, side, tier) {
        if i > 0 { " + " }
        <span class="use-{share.use.name}">
          <b>{inches.figure(share.length)}</b>" {share.use.label}"
        </span>
      }
      " = "
      <b>{inches.show(kitchen.room.wall(side).length)}</b>
    </dd>
  </div>
}
