<!doctype html>
<meta charset="utf-8">
<title>A sample case, with made-up sources</title>
<style>
  .read { background-color: #00ffff }
  .unread { background-color: #ffffff }
</style>

<h1>Speaker: Ana</h1>
<h2>1AC</h2>

<h4>A diesel ban cleans the air</h4>
<p><b>Li 24</b> (Mei Li, “City Air,” Urban Review)</p>
<p><span class="read">A ban on diesel cars <span class="unread">might</span> cut smog by
<b>a third</b></span> within five years, unless freight is exempt. Costs are harder to judge.</p>

<h4>It costs no jobs</h4>
<p><b>Roy 23</b> (Sam Roy, labor economist)</p>
<p>In the U.S. cities that we studied, <mark>employment did</mark> not <mark>recover</mark>.</p>

<h1>Speaker: Ben</h1>
<h2>2AC</h2>

<h4>The benefits come quickly</h4>
<p><b>Li 24</b> (Mei Li, “City Air,” Urban Review)</p>
<p>A ban on diesel cars <mark>might cut smog</mark> by a third <mark>within five years, unless
freight is exempt</mark>.</p>
