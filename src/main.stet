// mapfit: measures a map importer on small extracts, and predicts whether the whole map will fit.
import cli
import io
import sockets
import unix
import ./forecast { Verdict }
import ./measure
import ./predict
import ./runner

// Predicts a map import's peak memory from trials on regional extracts.
type Mapfit =
  | measure(importer: measure.Importer, measure.Options)  // run the importer on each extract
  | forecast(predict.Options)  // predict the full import's peak from the trials

Mapfit is cli.Cli

// No process is ever signalled or waited for by its number, which is all that we have of a server.
claim never uses ProcessControl

const importer_failed: u8 = 1
const trouble: u8 = 2

fn run_measure(importer: measure.Importer, options: measure.Options) -> u8 {
  (exit_code, received) = sockets.until_signal([:int, :term, :hup], runner.grace * 2, () => {
    measure.run(importer, options) catch e {
      exit_code = if e is runner.Spoiled(_) { importer_failed } else { trouble }
      return io.report(exit_code, "mapfit: {e}")
    }

    0
  })

  if received is some(signal) { Signals.exit_with_signal(signal) }
  exit_code
}

table exit_code_of(verdict: Verdict?) -> u8 {
  some(:fits)      => 0
  some(:too_big)   => 1
  some(:undecided) => 3
  none             => 4
}

fn run_forecast(options: predict.Options) -> u8 {
  // A forecast changes no file, so the trials stay as they were measured.
  claim never uses files except [files.read]
  claim never uses programs

  verdict = predict.run(options) catch e { return io.report(trouble, "mapfit: {e}") }
  exit_code_of(verdict)
}

fn main() -> u8 {
  command = cli.read<Mapfit>("mapfit") catch e { return cli.report(e) }
  match command {
    :measure(importer, options) => run_measure(importer, options)
    :forecast(options) => run_forecast(options)
  }
}
