<style>
.list { font-weight: bold }
.change { fill: #26303a; stroke: #26303a }
.jam-key { fill: #d1492e }
.skip, .skip-key { fill: #66788a }
</style>
