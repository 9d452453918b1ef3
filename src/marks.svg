<style>
.direct { stroke: #d1007a; stroke-width: 6 }
.indirect { stroke: #141414; stroke-width: 6; stroke-dasharray: 5 3; stroke-linecap: butt }
.wide { stroke-width: 12 }
.followed { fill: #141414 }
.followed line { stroke: #141414; stroke-width: 6 }
.followed path { stroke: #141414; stroke-width: 2 }
</style>
