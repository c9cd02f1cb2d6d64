// What one year's jobs cost.
import ./costs { cost_of, hire_of }
import ./defect { Defect }
import ./scaffold { Scaffold }
import ./sharing { access_shares }
import ./years { Year }

// `access` is the job's share of the scaffold.
pub data Line { defect: Defect, work: Int, access: Int, total: Int } where total == work + access

pub type Bill {
  pub readonly year: Year,
  pub readonly lines: List<Line>,
  pub readonly scaffold: Scaffold,
  pub readonly work: Int,
  pub readonly access: Int,
  pub readonly total: Int,
}
  // The bill adds up exactly, both down its columns and across its lines.
  claim @work == @lines.sum(line => line.work) and @access == @lines.sum(line => line.access)
  claim @total == @work + @access and @total == @lines.sum(line => line.total)
  // Access is the price of the scaffold that stands, charged once.
  claim @access == @scaffold.price()

pub fn Bill.new(year: Year, jobs: [Defect]) -> Bill {
  claim result.year == year and result.lines.size == jobs.size
  claim result.total == cost_of(jobs, year)
  claim identical(result.scaffold, Scaffold.for_jobs(jobs.map(job => job.reach())))
  claim every at, line in result.lines {
    line.defect == jobs[at] and line.work == jobs[at].work_in(year)
  }

  claim every at, line in result.lines { 0 <= line.access <= jobs[at].reach().price_alone() }

  reaches = jobs.map(job => job.reach())
  shares = access_shares(reaches)
  var lines = List<Line>()
  for at, job in jobs {
    invariant lines.sum(line => line.access) == shares[..at].sum()
    invariant lines.sum(line => line.total) == lines.sum(line => line.work) + shares[..at].sum()

    (work, access) = (job.work_in(year), shares[at])
    lines.push(Line { defect: job, work, access, total: work + access })
  }

  scaffold = Scaffold.for_jobs(reaches)
  work = lines.sum(line => line.work)
  access = scaffold.price()
  Bill { year, lines, scaffold, work, access, total: work + access }
}

// How much more the scaffold would cost if each job hired its own.
pub fn Bill.saved_by_sharing(self) -> Int {
  claim result == @lines.sum(line => hire_of([line.defect.reach()])) - @access

  @lines.sum(line => line.defect.reach().price_alone()) - @access
}
